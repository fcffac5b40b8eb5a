// Whom the writer has been in touch with, which decides between offers that fit equally well.
import ./history { time_of_writing }
import ./mention { Mention }
import ./post { Post }
import ./zones { mentions_in }

// Whom she had been talking to before the page was first opened.
const earlier_contacts: List<Mention> = [
  :person(:priya), :person(:chloe), :group(:checkout), :person(:samira), :person(:marcus),
  :person(:tomas),
]

// Everyone she has mentioned, with the latest first.
pub fn recent_contacts(posts: [Post]) -> List<Mention> {
  latest_first = posts.sorted_by(post => time_of_writing(post)).reversed()
  latest_first.flat_map(post => mentions_in(post.cells).spoken) + earlier_contacts
}
