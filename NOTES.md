# Notes

## Open questions about the spec
- What if the two ways to keep a rewritten line's handle undo each other? A line that follows an `end` into or out of a function takes the place of an only copy there, and the lines that followed that copy lose theirs. If one of those would in turn have displaced a second only copy, that one is `gone` too, since I'd rather hear `gone` than a guess. It takes one edit that moves a function's end in two ways at once.
- May a request of nearly 16 MiB that stalls on its way end the connection? With a memory limit of about 135 MB or less, on a server that's over half full, the listener ends it after a second or two of silence, with a `server_full` that has no `id`. The ticket allows no such exception. But that is the listener's defense against stalled senders, and has no setting, so I've left it.

## Rules that must always hold
1. A description never has more words than I asked for.
2. If something was left out, I'm told so, and I get handles that lead to it.
3. A mistake in one function never hides or changes the functions after it.
4. A handle follows its code through edits elsewhere, or says that it is gone. It never passes to an identical line, except in the two ways that README.md gives.
5. The server's text is my editor's text: an edit is applied exactly as I sent it, or is refused and changes nothing.
6. A question about the cursor waits for no more than one small batch of an outline's unsent entries, and the outline loses nothing by it.
7. Every comment in my document can be heard: a full outline has its words, or a `rest` that leads to them.
8. `uses` and its `rest` list exactly the lines with a use that `definition` leads to that definition. None is missed, and none belongs to another variable spelled the same.
9. While the `fn` lines stay as they are, nothing typed in one function changes what a name means in another.
10. An edit that changes only indentation and blank lines loses no handle.
11. A `rest` that isn't `gone` skips no unheard line that has kept its handle and still belongs in its answer.

## Other rules that a user would notice
- A word is whatever stands between spaces, so a name such as `sum_of_all` is one word.
- Code such as `a and more` is read as it stands, so only a `rest` shows for sure that an answer was cut.
- A description is cut between parts, and in the middle of one only if that is its first.
- A `rest` follows the first part that was left out, and not the cursor's line.
- A comment after a line's code doesn't keep its handle if that code is replaced by other code, and nor does code that is turned into such a comment. Splitting the comment off, or joining one on, loses the handle too.
- Two parts' handles never lead to one line.
- In counting the copies of a line that an edit replaces and writes, one that it leaves whole at either of its ends doesn't count. Functions of the same name count as one, and so do all functions with no name. Code after a function's `end` is outside it.
- A bare `end` isn't a part, so moving it past other lines loses no `rest`. One that has ever had a comment or a mistake still has a handle, so moving it does.
- An outline lists the text that it began with, so once parts have changed their order, the `rest` of an entry that it sends later is `gone` too.
- After an edit, a `rest` that stopped in the middle of a part says that part again from its start.
- A block's first line and its `end` count as inside it. Expanding a blank line or a bare `end` expands the block around it.
- An `end` with code or a comment after it still closes its block, and is read as that block's last part, of kind `end`. The code is a mistake, and the comment isn't.
- An `if` with its `else` branches is a "choice". Choices, branches and loops are numbered only when there are several.
- A function's blocks don't nest correctly if it has an `else` without an `if`, or a branch after the last `else`. A mistake within a line doesn't count.
- A function, or a block outside any, that has no `end` runs until the next `fn`. A block with no `end` is called "unfinished", and counts as a mistake for `go`.
- Only one mistake on a line is named: an unclosed string if there is one, or else the first. A bad assignment is named only if the line has no other mistake, so `1 = 2` is a missing name.
- Blocks outside any function are numbered across the whole document.
- Statements may stand outside any function, and a comment on a line of its own is a part.
- The closing brackets at the end of a correct line aren't spoken. In a string or a comment, runs of spaces and control characters are read as one space.
- `go` never wraps around. It says `nothing_there`.
- A name on an `end` line is inside the block that it closes. A name on an `else if` line is outside the branch before it.
- Of two parameters spelled the same, a use means the second. A parameter hides a function of the same name, even its own.
- The `rest` of a `uses` follows its definition by line and spelling. A function and a parameter are different definitions, even if an edit turns one into the other.
- The `rest` of a `uses` skips its own line if that no longer has a use, and doesn't go back for uses that were added above it.
- After an edit, the `rest` of a `definition` or of a move to an undefined name says its line again as it now is. If the name is no longer defined there, or none there is undefined, it says just the line, with no `column`.
- A space is any of Unicode's white space, or a byte-order mark. Each one indents a line by one step, except the mark, which can't be seen.
- Outside a string or a comment, any other invisible character is a mistake, and is read as "invisible character". A joiner or a variation selector may still follow a letter in a name, since some scripts need them.
- Only a line feed ends a line. A carriage return before it is a space, and takes a column. A file whose lines end in a carriage return alone is one long line, so only its first function is found.
- A `fn` in the middle of a line isn't a function. `end fn b()` is read out as a mistake, but `next_function` passes over it.
- Sending the whole text again by `open` starts a new document, whose lines have new handles even if the text is the same.
- A refused `open`, even a `bad_request`, also closes the document that had that name, so that later edits can't land on old text.
- When memory is short, every `open` and `edit` is refused as `server_full`, even a deletion. A large one may be refused before it's checked for anything else, and any may be refused if another editor's takes the memory first. Questions are still answered, and `close` and `cancel` make room.
- Editors that open large documents at once don't take turns. Near the memory limit, some of them can have their connection ended while their text arrives, with no reply that has their `id`. With a memory limit of 128 MB or less, one request near the largest size can be reset too.
- With a large `count` and an editor that reads slowly, the sockets can hold thousands of entries, which come before a question's answer.
- An outline carries on after its document is closed, though its handles are then gone.
- Half of a surrogate pair in a document's name is read as U+FFFD, so two names that differ only in such halves mean one document.
- Unknown fields in a request are ignored, even if they're repeated, and so is a `doc` beside a `handle`. A repeated `id`, `op` or `doc` isn't accepted as JSON, and any other repeated field is a `bad_request`.
- A line that isn't JSON with an integer `id`, or is too long, gets an error with no `id` and ends the connection.
- A connection has 60 seconds to send its first request, and after that may be idle, or leave replies unread, for as long as it likes. It ends if it stalls for 60 seconds in the middle of a request.
- When the server is told to stop, editors have half a second to take the replies that they're owed.
