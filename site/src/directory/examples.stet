// Drafts that each show off one of the page's rules.
import ../rules/draft { Draft }
import ../rules/message { letters }
import ../rules/typed_names { with_finished_names }
import ./channels { Channel }

pub table Example | title: Str             | channel: Channel {
  too_loud        | "Too big a crowd"      | :launch
  overlap         | "Groups that overlap"  | :launch
  namesakes       | "Which Alex Kim?"      | :launch
  quoted          | "Quotes and code"      | :launch
  closed_door     | "Behind a closed door" | :incidents
}

table wording(example: Example) -> Str {
  :too_loud    => "@engineering refunds are failing on staging. @Priya Nair and @Tomás Rocha, could you take a look? "
  :overlap     => "Go or no-go is tomorrow. @checkout and @leads, please come. @Priya Nair will run it. "
  :namesakes   => "The new receipt looks great. Thank you, @Alex Kim! "
  :quoted      => "> @design is staging down?\nIt's back. Next time skip \"@engineering\" and ask @Hank Morrow, or run `page @oncall`. "
  :closed_door => "The outage is over. @oncall, please send your notes to @Marcus Bell and @support today. "
}

pub fn Example.draft(self) -> Draft { with_finished_names(Draft(letters(wording(self))), 0) }
