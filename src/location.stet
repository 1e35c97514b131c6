// The words for where a block stands, as in "second branch of the loop in total".
import ./document { Document }
import ./syntax

// Returns the block that a line opens or is in, and then the blocks around that.
pub fn blocks_around(document: Document, line: Int) -> List<Int> {
  var blocks = List<Int>(), next = document.block_of(line)
  while next is some(block) {
    blocks.push(block)
    next = document.structure.parent(block)
  }

  blocks
}

pub const nowhere = "outside any function"

// Names a block, at the start of a description.
pub fn opening_phrase(document: Document, block: Int) -> Text {
  if document.role(block) is :function { return "in {function_words(document, block)}" }
  block_name(document, block)
}

// Names a block after the `inner` one that it holds, or where a description is resumed.
pub fn outer_phrase(document: Document, block: Int, inner: Int?) -> Text {
  if document.role(block) is :function { return "in {function_words(document, block)}" }

  // A loop's branches are its own, unless it has several choices to tell apart.
  is_owner = document.role(block) is :loop_head
    and inner is some(part)
    and document.role(part).is_branch()
    and rank_of_branch(document, part).choice.count == 1
  "{if is_owner { "of" } else { "in" }} the {block_name(document, block)}"
}

fn function_words(document: Document, function: Int) -> Text {
  state = unfinished(document, function)
  match syntax.function_name(document.lines[function].text) {
    some(name) => "{state}{name}"
    none => "an {state}unnamed function"
  }
}

// Names a loop or a branch.
fn block_name(document: Document, block: Int) -> Text {
  state = unfinished(document, block)
  name = if document.role(block) is :loop_head {
    "{state}{rank_of_loop(document, block).prefix()}loop"
  } else {
    BranchRank { branch, choice } = rank_of_branch(document, block)
    of_choice = if choice.count == 1 { "" } else { " of the {choice.prefix()}choice" }
    "{state}{branch.prefix()}branch{of_choice}"
  }

  if document.structure.parent(block) is none { "{name} {nowhere}" } else { name }
}

fn unfinished(document: Document, block: Int) -> Str {
  if document.structure.places[block].is_unfinished { "unfinished " } else { "" }
}

// A part's position among the others of its kind, counting from 1.
data Rank { number: Int, count: Int }

// A *choice* is an `if` together with its `else` branches.
data BranchRank { branch: Rank, choice: Rank }

fn rank_of_loop(document: Document, block: Int) -> Rank {
  loops = document.structure.siblings(block).filter(part => document.role(part) is :loop_head)
  Rank { number: loops.count(part => part <= block), count: loops.size }
}

fn rank_of_branch(document: Document, block: Int) -> BranchRank {
  branches = document.structure.siblings(block).filter(part => document.role(part).is_branch())
  starts = branches.filter(part => starts_choice(document, part))
  choice = Rank { number: starts.count(part => part <= block), count: starts.size }
  start = starts[choice.number - 1]
  end = starts.get(choice.number) else document.lines.size
  branch = Rank {
    number: branches.count(part => start <= part <= block),
    count: branches.count(part => start <= part < end),
  }

  BranchRank { branch, choice }
}

fn starts_choice(document: Document, branch: Int) -> Bool {
  document.role(branch) is :first_branch
    or document.structure.places[branch].mistake == :else_without_if
}

// The only one of its kind needs no number.
fn Rank.prefix(self) -> Text {
  if @count == 1 { "" } else { "{ordinal(@number)} " }
}

const ordinals: List<Text> = [
  "first", "second", "third", "fourth", "fifth", "sixth", "seventh", "eighth", "ninth", "tenth",
]

fn ordinal(number: Int) -> Text {
  if ordinals.get(number - 1) is some(word) { return word }
  if number % 100 is 11..=13 { return "{number}th" }
  match number % 10 {
    1 => "{number}st"
    2 => "{number}nd"
    3 => "{number}rd"
    else => "{number}th"
  }
}
