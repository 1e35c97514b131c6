# Notes

## Rules that must always hold
1. A description never has more words than I asked for.
2. If something was left out, I'm told so, and I get handles that lead to it. Even after edits, a `rest` that isn't `gone` skips no unheard line that has kept its handle and still belongs in its answer.
3. A mistake in one function never hides or changes the functions after it. This doesn't cover a mistyped first `fn`: its variables are then outside any function, so later functions see them.
4. A handle follows its code through edits elsewhere, or says that it is gone, and an edit that changes only indentation and blank lines loses none. It never passes to an identical line, except in the two ways that README.md gives, and two parts' handles never lead to one line.
5. The server's text is my editor's text: an edit is applied exactly as I sent it, or is refused and changes nothing.
6. A question about the cursor waits for no more than one small batch of an outline's unsent entries, and the outline loses nothing by it.
7. Every comment in my document can be heard: a full outline has its words, or a `rest` that leads to them.
8. `uses` and its `rest` list exactly the lines with a use that `definition` leads to that definition. None is missed, and none belongs to another variable spelled the same.
9. While the `fn` lines stay as they are, nothing typed in one function changes what a name means in another.

## Other rules that a user would notice

### Lines and spaces
- Only a line feed ends a line. A carriage return is a space, and takes a column, so a file whose lines end in one alone is a single line, and only its first function is found.
- A space is any of Unicode's white space, or a byte-order mark. Each one indents a line by one step, except the mark, which can't be seen.
- Outside a string or a comment, any other invisible character is a mistake, and is read as "invisible character". A joiner or a variation selector may still follow a letter in a name, since some scripts need them.

### Parts and blocks
- Statements may stand outside any function, and a comment on a line of its own is a part.
- A block's first line and its `end` count as inside it, and so does a name on that `end` line. A name on an `else if` line is outside the branch before it.
- A blank line or a bare `end` isn't a part, and expanding one expands the block around it. An `end` with code or a comment after it still closes its block, and is read as that block's last part, of kind `end`.
- An `if` with its `else` branches is a "choice". Choices, branches and loops are numbered only when there are several, and those outside any function are numbered across the whole document.
- `go` never wraps around. It says `nothing_there`.

### Mistakes
- Only one mistake on a line is named. On a misplaced `else` or `end` it's the misplacement. On any other line it's an unclosed string if there is one, or else the first. A bad assignment comes last of all, so `1 = 2` is a missing name.
- Code after an `end` on its line is a mistake, and a comment there isn't. So `end fn b()` is read out as a mistake, and `next_function` passes over it.
- A function, or a block outside any, that has no `end` runs until the next `fn`. A block with no `end` is called "unfinished", and counts as a mistake for `go`.
- A function's blocks don't nest correctly if it has an `else` without an `if`, or a branch after the last `else`. A mistake within a line doesn't count.

### What is said
- A word is whatever stands between spaces, so a name such as `sum_of_all` is one word.
- A description is cut between parts, and in the middle of one only if that is its first. Code such as `a and more` is read as it stands, so only a `rest` shows for sure that an answer was cut.
- The closing brackets at the end of a correct line aren't spoken. In a string or a comment, runs of spaces and control characters are read as one space, so `" "` sounds like `""`.
- Of two parameters spelled the same, a use means the second. A parameter hides a function of the same name, even its own.

### Handles
- A comment after a line's code doesn't keep its handle if that code is replaced by other code, and nor does code that is turned into such a comment. Splitting the comment off, or joining one on, loses the handle too.
- In counting the copies of a line that an edit replaces and writes, one that it leaves whole at either of its ends doesn't count. Functions of the same name count as one, and so do all functions with no name. Code after a function's `end` is outside it.

### A `rest`
- A `rest` follows the first part that was left out, and not the cursor's line. If it stopped in the middle of that part, then after an edit it says the part again from its start.
- Moving a bare `end` past other lines loses no `rest`. One that has ever had a comment or a mistake still has a handle, so moving it does.
- The `rest` of a `uses` follows its definition by line and spelling, and a function and a parameter are different definitions, even if an edit turns one into the other. It skips its own line if that no longer has a use.
- After an edit, the `rest` of a `definition` or of a move to an undefined name says its line again as it now is. If the name is no longer defined there, or none there is undefined, it says just the line, with no `column`.

### Outlines
- An outline carries on after its document is edited or closed, but the handles that it then sends are as old as its text. So all of them are `gone` after a close, and an entry's `rest` is `gone` once parts have changed their order.

### Requests and connections
- Unknown fields in a request are ignored, even if they're repeated, and so is a `doc` beside a `handle`. Any other repeated field is a `bad_request`.
- A line that isn't JSON with an integer `id`, that repeats `id`, `op` or `doc`, or that is too long gets an error with no `id`, and ends the connection.
- A refused `open`, even a `bad_request`, also closes the document that had that name, so that later edits can't land on old text.
- Half of a surrogate pair in a document's name is read as U+FFFD, so two names that differ only in such halves mean one document.
- When memory is short, every `open` and `edit` is refused as `server_full`, even a deletion. A large one may be refused before it's checked for anything else, and any may be refused if another editor's takes the memory first. Questions are still answered, and `close` and `cancel` make room.
- A connection has 60 seconds to send its first request, and after that may be idle for as long as it likes. It ends if it stalls for 60 seconds in the middle of a request.
- When the server is told to stop, editors have half a second to take the replies that they're owed.
