// Tells a revision from a second entry, by how alike a new text is to each of its poet's entries.
import ./analysis/likeness { Likeness }
import ./entry { Position }

pub type Kinship = new_entry | revises(position: Int)

// An unsure guess has the entries that the text may or may not revise.
pub type Guess = sure(Kinship) | unsure(List<Position>)

// `likenesses` compares a text with each entry, and `overwritten` is the entry whose file it has
// replaced. A wrong guess would lose a poem or enter one twice, so a near thing is left unsure.
pub fn guess_kinship(likenesses: [Likeness], overwritten: Position?) -> Guess {
  // A text never takes the number of a poem that it's unrelated to.
  claim if result is :sure(:revises(revised)) {
    likenesses.get(revised) is some(:related | :same_poem)
  }

  var same = List<Position>(), alike = List<Position>()
  for position, likeness in likenesses {
    if likeness is :same_poem { same.push(position) }
    if likeness is not :unrelated or position == overwritten { alike.push(position) }
  }

  if overwritten is some(position) {
    is_revision = same.has(position) or (same.is_empty() and likenesses[position] is :related)
    return if is_revision { :sure(:revises(position)) } else { :unsure(alike) }
  }

  if same is [position] { return :sure(:revises(position)) }
  if alike.is_empty() { :sure(:new_entry) } else { :unsure(alike) }
}
