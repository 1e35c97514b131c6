# Code Structure Read Aloud

This is a server that lets a blind programmer hear the structure of code, even while it's half written. An editor sends it the text over TCP and asks a question such as "where am I?". The server answers in a few words for the editor to speak, such as "second branch of the loop in total". Each answer fits a budget of words, and comes with *handles*, which the editor can send back to hear whatever was left out.

## Try it

From the project's top folder, build the server and start it:

    stet build
    tmp/main --listen 127.0.0.1:7000

It prints `listening on 127.0.0.1:7000` and keeps that terminal until you stop it with Ctrl-C. So open a second terminal, and run these lines in bash. They open a small function with a mistake on line 5, ask where that line is, ask again with a budget of four words, and go to the mistake.

    exec 3<>/dev/tcp/127.0.0.1/7000
    printf '%s\n' >&3 \
      '{"id":1,"op":"open","doc":"a","text":"fn total(xs)\nfor x in xs\nif x > 9\nelse\nadd(x +\nend\nend\nend"}' \
      '{"id":2,"op":"where","doc":"a","line":5}' \
      '{"id":3,"op":"where","doc":"a","line":5,"budget":4}' \
      '{"id":4,"op":"go","doc":"a","line":1,"to":"next_mistake"}'
    head -4 <&3 | grep -o '"say":"[^"]*"'

That prints the three answers:

    "say":"second branch of the loop in total"
    "say":"second branch, and more"
    "say":"add of x plus, mistake: missing value"

Documents belong to their connection, and nothing is saved. There's no sign-in or encryption, so listen on a loopback address.

To check a change, run `stet prove --thorough` and then `stet test --thorough --scripts`.

## The language

The server reads one small language, which looks like this:

    fn total(items)        # Functions don't nest.
      let sum = 0
      for item in items    # or: while CONDITION
        if item > 100
          sum = sum + 100
        else if item > 0
          sum = sum + item
        else
          print("skipped")
        end
      end
      return sum
    end

Each line holds one statement. Expressions have names, numbers, strings, lists `[a, b]`, calls, indexes, parentheses, and `+ - * / % < > <= >= == != and or not`. Only a name, followed by any number of indexes, may be assigned to. Anything else, as in `xs(0) = 2`, is the mistake "bad assignment".

Any text is accepted. A line whose first word is `fn` always begins a new function, whatever was left open before it. If a function's blocks nest correctly, whatever their indentation, up to an `end` that closes it, and that `end` is indented no further than its `fn`, then the function ends there. Nothing after it changes how its blocks are read.

Elsewhere, indentation is used to guess which `end` is missing or extra, and which `else` has lost its `if`. So a half-written line can still make correct code before it sound broken, if that code is oddly indented and is either outside any function, or in one whose `end` is indented further than its `fn`. Indentation never changes what a wholly correct text means.

Not every slip is caught where it was made. An `else` with no `if` can put the blame on a later `else`. Two slips can cancel, as when one block has lost its `end` and a later one its first line. And `2(x + 1)` is no mistake, since it's read as a call.

## Names

These define a name, even on a line with a mistake:

| Where it stands | What it is | Where it's known |
|-|-|-|
| Straight after a line's opening `fn` | a function | everywhere |
| Anywhere else on that line | a parameter | inside that function |
| Straight after an opening `for` | a variable | inside the loop, but not on its first line |
| Straight after an opening `let` | a variable | from the next line to the end of its block |
| In `open`'s `builtins` | a built-in | everywhere |

A `let` outside any block lasts to the document's end, but functions see it only if it comes before the first function.

Every other name in code is a use, even one that's assigned to. Strings and comments have none, and spelling must match exactly. A use means the latest variable or parameter known there, or else the last function of that name, or else a built-in. Otherwise it's undefined, which isn't a mistake.

## The protocol

A *part* is a function, a loop, a branch, a statement or a comment, and a *block* is a part that can hold others.

Each message is one line of JSON. A request has an integer `id`, which its replies repeat, and an `op`. Send as many as you like without waiting: they take effect in order. Lines and columns count from 1, and a column is one Unicode code point.

| `op` | Fields | Reply |
|-|-|-|
| `open` | `doc`, `text`, `builtins` | `version`, which is 1, and `lines` |
| `edit` | `doc`, the `version` to change, `from`, `to`, `text`. A position is `{"line":1,"column":1}`, and `to` is exclusive | the next `version`, and `lines` |
| `close` | `doc` | `done` |
| `where` | a target, `budget` | an answer: the blocks around the target, from the inside out |
| `expand` | a target, `budget` | an answer: the part's own line, and each part directly inside it |
| `go` | a target, `budget`, and `to`: `parent`, `first_child`, `next`, `previous`, `next_function`, `previous_function`, `next_mistake`, `previous_mistake`, `next_undefined` or `previous_undefined` | an answer: the part that's there |
| `definition` | a target, `budget`, and either `column` or `name` | an answer: the line that defines the name |
| `uses` | the same | an answer: that line, and each line that uses the name |
| `outline` | `doc`, `levels`, `count`, and a `budget` for each entry | an answer with a `level` for each part, and then `paused` or `done` |
| `more` | the id of an `outline`, `count` | `done`, and the outline carries on |
| `cancel` | the id of an `outline` | `done`, and the outline sends nothing more |

A target is either a `doc` and a `line`, or a `handle`. `budget` is 3 to 10,000 words, and 20 if it's left out. `count` is 1 to 1,000,000 entries, and 50 if it's left out. Without `levels`, an outline has them all. `builtins` is a list of up to 1,000 names, each of 100 characters at most, and is `["print"]` if it's left out.

**Send whole characters.** JSON can spell half of a surrogate pair, such as `\ud83d` alone. An `edit` whose `text` has one is refused as `bad_request` and changes nothing, and the connection carries on. A whole pair and a real U+FFFD are accepted, escaped or not. An `open` keeps half a pair as U+FFFD, which takes one column.

**An answer** looks like this, on one line:

    {"id":3,"version":1,"say":"second branch, and more",
     "parts":[{"line":4,"kind":"branch","handle":"5f1c-3"}],
     "left_out":[{"line":2,"kind":"loop","handle":"5f1c-1"},{"line":1,"kind":"function","handle":"5f1c-0"}],
     "rest":"5f1c-1-around-0-1"}

Speak `say`. `parts` lists what it said in full, and `left_out` the first 100 parts that it didn't. If it was cut short, it ends in "and more", which counts toward the budget, and expanding `rest` carries on from where it stopped.

**A handle** is opaque, and follows the first line of its part. An edit keeps it if:

- The edit is elsewhere, or leaves that line's code and any comment whole, and on a line to themselves.
- The edit is within that line, and leaves some of its code and its kind, as a rename does. Here `if`, `else if` and `else` are three kinds, though each one's `kind` is `branch`.
- The edit replaces that line and writes it again, in one of the two ways below. Whole lines are compared, wherever the edit begins and ends. Spaces at a line's two ends don't count, but inner spaces and a comment do.

A line that's written again keeps its handle in just these ways, and the first has priority:

1. It still comes straight after the same line, blank lines aside. That line, which may be an `end`, is outside the edit or is itself kept. The document's start counts as such a line.
2. The edit replaces exactly one such line in its function, and writes exactly one there. Functions are matched by name, and all code outside them counts as one.

So an edit that changes only indentation and blank lines loses no handle. A handle that isn't kept is `gone` for good, even if a later edit puts its line back. Closing its document, or opening it again even with the same text, loses it too.

These rules have three limits:

- Deleting a line and writing the same one elsewhere in its function, in one edit, counts as moving it.
- Each edit is judged by itself. So typing a new line in front of an old one, a key at a time, can lose the old one's handle. So can typing a name that passes through a keyword, such as `format`.
- One edit can make the two ways undo each other, if it moves a function's end in two ways at once. A line that follows an `end` into or out of a function takes the place of an only copy there, and the lines that followed that copy lose theirs. If one of those would in turn have displaced a second only copy, that one is `gone` too.

**A `rest` after an edit** is `gone` if a line that it depends on is. Once an edit changes the order of any parts that keep their handles, every earlier `rest` in that document is `gone` for good, though those parts' own handles are unaffected. Lines that are newly written above a `rest` are passed over. In broken code, indenting can change the guess at the blocks, and so leave a `rest` with `nothing_there`.

The `rest` of an `expand` carries on in the part that was expanded, from whichever part directly inside it now holds the `rest`'s line. It's `gone` if that line or the expanded part is gone, and `nothing_there` if the line is no longer in that part.

**Following a name.** `column` is in a name or just after it. Elsewhere on the line it's `nothing_there`, and beyond the line `out_of_range`. `name` means its first occurrence on the target's line, or else what it would mean if it were used there. Giving both or neither, or a `name` that isn't a name, is a `bad_request`.

| Asking | Says |
|-|-|
| `definition` | the defining line as `go` would, as in "let sum be 0" or "parameter of function price of item, 1 part". A defining name leads to itself |
| `uses` | the same, then ", used on 2 lines" or ", unused", and then each such line once, in order: "let tax be 2, used on 1 line; in price, return item times tax". A line begins with "in price," or "outside any function," if the definition is somewhere else. All code outside functions counts as one place |
| either, if no line defines it | "summ is undefined" or "print is built-in", with no parts |
| `go` to `next_undefined` or `previous_undefined` | the first undefined name on the nearest later or earlier line that has one, and then that line: "summ is undefined, return summ plus cost" |

In these answers and their `rest`, each item of `parts` and `left_out` also has a `column`: the start of the defining name, or of the line's first such use.

After an edit, the `rest` of a `uses` carries on with the present uses of the same definition. It's `gone` if its own line or the definition's is gone. It's `nothing_there` if that line no longer defines the name, or nothing is left to say.

**An outline** sends `count` entries and then waits for `more`, so it can keep pace with speech. It lists the text as it was when it was asked for. Entries go out in batches of about 4 KiB, and a request that has arrived is answered before the next batch. It can't overtake those that are already on the wire, which can be thousands if the editor reads slowly, so keep `count` small. After its first request, an editor may read as slowly as it likes, or pause. It loses no reply or entry, and holds up neither other editors nor the server's stopping.

**A refusal** is `{"id":3,"error":"gone","message":"it is gone"}`. The errors are `bad_request`, `not_open`, `out_of_range`, `wrong_version`, `nothing_there`, `gone`, `no_such_outline`, `id_in_use`, `too_large`, `too_many_open` and `server_full`. After a refused edit, open the document again.

**Limits.** A connection may hold 200 documents, with 4 MiB and 200,000 lines among them, and 8 outlines. A line of code may be 64 KiB, and a request 16 MiB. On the largest document, a question takes a few milliseconds and an edit about 20. Replacing all of it takes about a tenth of a second, but reordering 200,000 `fn` lines with escaped names takes about half a second. A question about a name reads the whole text, which takes about a tenth of a second, or a quarter for the densest code. Other editors don't wait for that.

However its JSON is escaped, an `open` or `edit` within these limits is accepted, or refused as `server_full` with its `id`, and the connection carries on. In three cases the connection can end instead, with no reply that has the `id`:

- Several editors send large texts at once, near the server's memory limit (`STET_MEMORY`). They don't take turns.
- That limit is 128 MB or less, and a request is near the largest size.
- That limit is about 135 MB or less, the server is over half full, and a request of nearly 16 MiB stalls for a second or two on its way. It gets a `server_full` with no `id`.

`uses` has no limit in bytes, and its time is promised only where functions' names have 100 characters at most. It repeats a function's name before each use there, and the budget counts a name as one word. So with a far longer name, thousands of uses and a large budget, the answer can take over half a second, or be so large that the connection is reset. A 64 KB name can make it 200 MB.

## What's proved, and what's tested

What is *proved* holds for every input, in any call that returns. What is *only tested* has been tried on examples, and often on randomly drawn programs and edits as well.

The proofs begin with a request that has been read, and end with the values that a reply is written from. Reading and writing JSON, the text of a handle and the loop that serves a connection are only tested. So is passing each request to the code for its `op`, apart from what's said below about budgets, `gone` and expanding a part.

### An answer keeps to its budget

It's proved that the `say` of every answer and of every outline entry has no more words than the request's `budget`, where every kind of space counts as a break between words. That relies on two things that are checked on every call: no word is empty or holds a space, and each part that's put into words has at least one.

### Nothing is left out in silence

It's proved that `say` has the words for the parts in `parts`, in order. If any part is left out, then `say` ends in "and more", `left_out` lists the first 100 such parts, and `rest` begins at the first of them. If that part was cut in the middle, `rest` begins at its next word. It's also proved that an outline with no `levels` lists every line but a blank one or a bare `end`. That includes each line that's recognized as having a comment or a mistake, or as missing its `end`.

Recognizing comments and mistakes is only tested, and so are the words for each part and, except for names, the choice of which parts a question is about. It's only tested that "summ is undefined" always fits, that following `rest` to the end gives the whole description, and that a comment's entry has its words or a `rest` that leads to them.

### A mistake doesn't hide later functions

It's proved that each line that's recognized as `fn` begins a function at the top level, and that nothing above that line or in another function changes how its blocks nest. Every outline lists it, and `next_function` and `previous_function` pass over none.

To these proofs, a function runs from its `fn` line to the next one, so it includes any code after its `end`. It's only tested that such code doesn't change how a correct function is read, and that the words for a function don't depend on what's before it. Recognizing a `fn` line, the guesses at broken code and the moves to neighbors and mistakes are only tested too.

### A handle follows its code, or is gone

It's proved that the lines above and below an edit keep their text and their handles. A line that the edit touches keeps its handle if it's left whole and on a line to itself, or if the edit is within it and leaves some of its code and its kind. So does a line that's written again straight after the same line, unless the edit's last line is left whole and holds that place. An edit that changes only indentation and blank lines loses no handle.

It's also proved that a handle doesn't go astray. After an edit, it leads to the same text, apart from spaces at the line's ends, or to its own line edited as above. No handle means two lines, and one that's gone never comes back. Given which function each line is in, the step that pairs an edit's lines passes a handle to an identical line only in the two ways that the protocol gives.

Lastly, it's proved that each handle in an answer names the line that it's given for. A request with a part's handle is about that line, and expanding it begins with that part. Any handle is refused as `gone` if no open document has its line.

Telling which function a line is in, what kind of line it is and where its comment begins is only tested. So is the rule that the only copy in a function does keep its handle. A handle from a closed document or another connection matches nothing only because each document has a random 63-bit key.

### A `rest` skips nothing

Until the next edit, it's proved that any answer to a `rest` carries on from just where the last one stopped. It's also proved that an edit is recorded as changing the order of parts just when two lines that have handles change places, and that any `rest` from before such an edit is refused as `gone`.

Remembering which bare `end` lines still have handles is only tested. So is the rule that, after any other edit, a `rest` carries on from the right part and skips nothing.

### The server's text is the editor's text

It's proved that an opened document has exactly the text that was sent. An accepted edit is made to the version that it names, and gives exactly the old text with that range replaced. A refused edit changes nothing, no request changes another document, and the structure is always that of the present text. A document that's handed an edit accepts it, if its positions exist and the result fits in the space that the limits leave. No document is opened or edited until a check has found memory to spare.

Working out that space, refusing what's over the limits and refusing half of a surrogate pair are only tested. It's only tested that the server turns away no good `open` or `edit`, and that an `open` that's a `bad_request` closes the document. That the spare memory is enough isn't proved either, but a test sends the largest requests to nearly full servers, in several spellings.

### An outline loses nothing

It's proved that an outline sends each part within its `levels` once and in order, from the text that it began with. It pauses only when it has sent all that were asked for, and is `done` only when no part is left. Questions, edits and other outlines don't change what it has left to send.

It's only tested that a part's `level` agrees with how the blocks nest, that a question waits for no more than one batch, that outlines take turns, and that each entry reaches the editor, however slowly it reads.

### A name leads to its own definition

Given the names on each line and how the blocks nest, it's proved that a use means the latest variable or parameter known there, or else the last function of that name. A `uses` is about the defining line and exactly the lines with a use that means it, and its `rest` is about those of them from its own line on. An edit in one function changes no name's definition in another, so long as it doesn't add, change or remove a `fn` line. `next_undefined` and `previous_undefined` reach a line with an undefined name, pass over none, and are about its first one.

Finding the names on a line, telling which of them it defines, and telling which function a line is in are only tested. So are the `column` in an answer, and picking the name that a request asks about and passing it to the proved search.

### Where the tests are

Each module's tests are in the .tests file beside it. Those in src/scenes/ run the whole server on a simulated network, with one file for each subject: documents, questions, mistakes, comments, handles, rests, names, outlines, requests and connections. They also test that editors don't see each other's code.

The drawn programs and edits have tabs, carriage returns, Unicode spaces and byte-order marks. Their results are compared with plain models, which are written apart from the code. src/document.tests models a text as a list of characters, and the five files named src/*_model.tests model handles, rewritten lines, rests, outlines and names.

test/run.stet runs the built server on real sockets, for the largest sizes, the time that they take, and a server whose memory is full. slow/listening.py listens to an outline at the pace of speech. It takes seven minutes, so it's run by hand.

## The files in src/

| Job | Modules |
|-|-|
| Parsing | tokens and syntax read one line, and structure works out how lines nest. |
| Editing | document holds one open text. When it's edited, source changes the lines, pairing passes their handles on, and order notices whether parts have changed places. |
| Names | mentions finds the names on a line, scope says where a variable is known, names finds definitions and uses, and undefined finds the names that have no definition. |
| Describing | location and reading choose the words, speech fits them to the budget, and describe puts the two together. moves says where `go` leads. |
| Answering | requests passes each request on, session holds one editor's documents and outlines, and outline streams one of them. questions works out what to say, answers builds the reply, and rests carries on one that was cut short. |
| Serving | protocol, refusal and handle define the messages, and incoming reads one. main and talk serve connections, and workload keeps large texts from holding up other editors. |
| Proving | proofs/ has the lemmas for the module of the same name, and specs/ has the spec functions of source, pairing and order. |
