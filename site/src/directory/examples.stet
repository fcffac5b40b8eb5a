// Drafts that each show off one of the page's rules.
import ../rules/audience { Choice }
import ../rules/draft { Draft }
import ../rules/message { letters }
import ../rules/typed_names { with_finished_names }
import ./channels { Channel }

pub table Example | title: Str             | channel: Channel | choice: Choice {
  too_loud        | "Too big a crowd"      | :launch          | :dont_notify
  overlap         | "Groups that overlap"  | :launch          | :dont_notify
  namesakes       | "Which Alex Kim?"      | :launch          | :dont_notify
  quoted          | "Quotes and code"      | :launch          | :dont_notify
  closed_door     | "Behind a closed door" | :incidents       | :dont_notify
  no_rush         | "It can wait"          | :launch          | :notify_later
  outage          | "It can't wait"        | :incidents       | :urgent
}

table wording(example: Example) -> Str {
  :too_loud    => "@engineering refunds are failing on staging. @Priya Nair and @Tomás Rocha, could you take a look? "
  :overlap     => "Go or no-go is tomorrow. @checkout and @leads, please come. @Priya Nair will run it. "
  :namesakes   => "The new receipt looks great. Thank you, @Alex Kim! "
  :quoted      => "> @design is staging down?\nIt's back. Next time skip \"@engineering\" and ask @Hank Morrow, or run `page @oncall`. "
  :closed_door => "The outage is over. @oncall, please send your notes to @Marcus Bell and @support today. "
  :no_rush     => "@engineering the release notes are ready. Please read them when your day begins. "
  :outage      => "Checkout is down. @oncall and @Mei Tanaka, please join now. @payments, catch up when you can. "
}

pub fn Example.draft(self) -> Draft { with_finished_names(Draft(letters(wording(self))), 0) }
