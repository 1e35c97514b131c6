// What one line is, and what's wrong with it, judged without looking at any other line.
import unicode
import ./tokens { Token }

// The first word decides a line's role, so a half-written line has the role that it will end up
// with.
pub type Role =
  | blank
  | comment
  | statement
  | function
  | loop_head
  | first_branch  // if
  | next_branch   // else if
  | last_branch   // else
  | end

pub fn Role.is_branch(self) -> Bool { self is :first_branch | :next_branch | :last_branch }

pub fn Role.opens_block(self) -> Bool { self is :function | :loop_head or @is_branch() }

// The last three can only be seen from the lines around.
pub table Mistake   | words: Str {
  missing_name      | "missing name"
  missing_value     | "missing value"
  missing_operator  | "missing operator"
  missing_in        | "missing the word in"
  missing_equals    | "missing equals sign"
  bad_parameters    | "bad parameter list"
  bad_assignment    | "bad assignment"
  unclosed_string   | "unclosed string"
  unclosed_bracket  | "unclosed bracket"
  unmatched_bracket | "unmatched bracket"
  unexpected_text   | "unexpected text"
  else_without_if   | "else without if"
  else_after_else   | "branch after the last else"
  nothing_to_end    | "nothing to end"
}

pub data Shape {
  role: Role,
  indent: Size,
  mistake: Mistake?,
  comment_size: Size,  // the bytes that follow the code, if there's a comment among them
}

pub fn shape_of(line: Str) -> Shape {
  all = tokens.split(line)
  code = if all.last()?.kind is some(:comment) { all[..all.size - 1] } else { all[..] }
  role = role_of(all)
  Shape {
    role,
    indent: tokens.indent_of(line),
    mistake: first_mistake(role, code),
    comment_size: comment_size(line, all),
  }
}

// A comment on a line of its own is a part, so it counts as that line's code.
fn comment_size(line: Str, all: [Token]) -> Size {
  [_, .., last] = all else return 0
  if last.kind is not :comment { return 0 }
  hash_at = line.size - last.text.size - 1
  (code, _) = unicode.split_suffix_where(line[..hash_at], tokens.is_space)
  line.size - code.size
}

// Returns the name on a `fn` line, if it has one. One answer may name a function thousands of
// times, so the rest of the line isn't read.
pub fn function_name(line: Str) -> Str? {
  token = try tokens.Reader(line).get(1)
  if token.kind is :name { token.text } else { none }
}

fn role_of(line: [Token]) -> Role {
  first = line.first() else return :blank
  if first.kind is :comment { return :comment }
  if first.kind is not :keyword { return :statement }
  match first.text {
    "fn" => :function
    "for" | "while" => :loop_head
    "if" => :first_branch
    "else" => if line.get(1) is some(next) and next.is_keyword("if") {
      :next_branch
    } else {
      :last_branch
    }
    "end" => :end
    else => :statement
  }
}

fn first_mistake(role: Role, code: [Token]) -> Mistake? {
  if code.any(token => token.kind is :unclosed_string) { return :unclosed_string }
  match role {
    :blank | :comment => none
    :statement => statement_mistake(code)
    :function => header_mistake(code[1..])
    :loop_head if code[0].is_keyword("for") => {
      binding_mistake(code[1..], token => token.is_keyword("in"), :missing_in)
    }
    :loop_head | :first_branch => expression_mistake(code[1..])
    :next_branch => expression_mistake(code[2..])
    :last_branch | :end => if code.size > 1 { :unexpected_text } else { none }
  }
}

fn statement_mistake(code: [Token]) -> Mistake? {
  if code[0].is_keyword("let") {
    binding_mistake(code[1..], token => token.is_symbol("="), :missing_equals)
  } else if code[0].is_keyword("return") {
    if code.size == 1 { none } else { expression_mistake(code[1..]) }
  } else if code.find_where(token => token.is_symbol("=")) is some(at)
      and not is_bracketed(code, at) {
    if code[0].kind is not :name { return :missing_name }
    expression_mistake(code[..at])
      else expression_mistake(code[at + 1..])
      else target_mistake(code[..at])
  } else {
    expression_mistake(code)
  }
}

// Checks that only indexes follow the name that begins a correct expression.
fn target_mistake(code: [Token]) -> Mistake? {
  var depth = 0
  for token in code[1..] {
    if depth == 0 and not token.is_symbol("[") { return :bad_assignment }
    if token.is_opener() { depth += 1 }
    if token.is_closer() { depth -= 1 }
  }

  none
}

// Returns whether a bracket that opens before the token closes after it.
fn is_bracketed(code: [Token], at: Size) -> Bool {
  open_count(code[..at]) > 0 and open_count(code[at..]) < 0
}

fn open_count(code: [Token]) -> Int {
  code.count(token => token.is_opener()) - code.count(token => token.is_closer())
}

// Checks `name = value` or `name in value`.
fn binding_mistake(code: [Token], is_link: fn(Token) -> Bool, missing_link: Mistake) -> Mistake? {
  if code.first()?.kind is not some(:name) { return :missing_name }
  if code.size < 2 or not is_link(code[1]) { return missing_link }
  expression_mistake(code[2..])
}

// Checks `name(a, b)`.
fn header_mistake(code: [Token]) -> Mistake? {
  if code.first()?.kind is not some(:name) { return :missing_name }
  if code.size < 2 or not code[1].is_symbol("(") { return :bad_parameters }
  close = code.find_where(token => token.is_symbol(")")) else return :unclosed_bracket
  listed = code[2..close]
  are_names = listed
    .split_where(token => token.is_symbol(","))
    .all(one => one.size == 1 and one[0].kind is :name)
  if not listed.is_empty() and not are_names { return :bad_parameters }
  if close + 1 < code.size { :unexpected_text } else { none }
}

// An open bracket. Calls and lists hold any number of values, and groups and indexes exactly one.
data Bracket { closer: Str, holds_many: Bool }

// Nothing is evaluated, so precedence doesn't matter: values and operators only have to alternate.
fn expression_mistake(code: [Token]) -> Mistake? {
  var open = List<Bracket>(), needs_value = true
  for at, token in code {
    if token.kind is :name | :number | :string {
      if not needs_value { return :missing_operator }
      needs_value = false
    } else if token.is_symbol("(") {
      open.push(Bracket { closer: ")", holds_many: not needs_value })
      needs_value = true
    } else if token.is_symbol("[") {
      open.push(Bracket { closer: "]", holds_many: needs_value })
      needs_value = true
    } else if token.text is ")" | "]" {
      bracket = open.pop() else return :unmatched_bracket
      if bracket.closer != token.text { return :unmatched_bracket }
      is_empty = code[at - 1].is_opener()
      if needs_value and not (is_empty and bracket.holds_many) { return :missing_value }
      needs_value = false
    } else if needs_value and token.text is "-" | "not" {
      continue
    } else if is_operator(token.text) or (token.text == "," and open.last()?.holds_many == true) {
      if needs_value { return :missing_value }
      needs_value = true
    } else {
      return :unexpected_text
    }
  }

  if needs_value { :missing_value } else if open.is_empty() { none } else { :unclosed_bracket }
}

fn is_operator(text: Str) -> Bool {
  text is "+" | "-" | "*" | "/" | "%" | "<" | ">" | "<=" | ">=" | "==" | "!=" | "and" | "or"
}
