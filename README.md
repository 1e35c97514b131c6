# Code Structure Read Aloud

An editor server that describes and navigates half-written code by its structure. Ask "where am I?", and it answers "second branch of the loop in total". Each answer fits a word budget, and has handles for what it left out.

    stet build
    tmp/main --listen 127.0.0.1:7000

Then, in bash:

    exec 3<>/dev/tcp/127.0.0.1/7000
    printf '%s\n' >&3 \
      '{"id":1,"op":"open","doc":"a","text":"fn total(xs)\nfor x in xs\nif x > 9\nelse\nadd(x +\nend\nend\nend"}' \
      '{"id":2,"op":"where","doc":"a","line":5}' \
      '{"id":3,"op":"where","doc":"a","line":5,"budget":4}' \
      '{"id":4,"op":"go","doc":"a","line":1,"to":"next_mistake"}'
    head -4 <&3 | grep -o '"say":"[^"]*"'

prints

    "say":"second branch of the loop in total"
    "say":"second branch, and more"
    "say":"add of x plus, mistake: missing value"

Documents belong to their connection, and nothing is saved. There's no sign-in or encryption, so listen on a loopback address.

## The language

    fn total(items)        # Functions don't nest.
      let sum = 0
      for item in items    # or: while CONDITION
        if item > 100
          sum = sum + 100
        else if item > 0
          sum = sum + item
        else
          print("skipped")
        end
      end
      return sum
    end

Each line holds one statement. Expressions have names, numbers, strings, lists `[a, b]`, calls, indexes, parentheses, and `+ - * / % < > <= >= == != and or not`.

Any text is accepted. A line whose first word is `fn` always begins a new function, whatever was left open before it. Indentation never changes what correct code means. It's only used to guess which `end` is missing or extra.

## The protocol

Each message is one line of JSON. A request has an integer `id`, which its replies repeat, and an `op`. Send as many as you like without waiting: they take effect in order. Lines and columns count from 1, and a column is one Unicode code point.

| `op` | Fields | Reply |
|-|-|-|
| `open` | `doc`, `text` | `version`, which is 1, and `lines` |
| `edit` | `doc`, the `version` to change, `from`, `to`, `text`. A position is `{"line":1,"column":1}`, and `to` is exclusive | the next `version`, and `lines` |
| `close` | `doc` | `done` |
| `where` | a target, `budget` | an answer: the blocks around the target, from the inside out |
| `expand` | a target, `budget` | an answer: the part's own line, and each part directly inside it |
| `go` | a target, `budget`, and `to`: `parent`, `first_child`, `next`, `previous`, `next_function`, `previous_function`, `next_mistake` or `previous_mistake` | an answer: the part that's there |
| `outline` | `doc`, `levels`, `count`, and a `budget` for each entry | an answer with a `level` for each part, and then `paused` or `done` |
| `more` | the id of an `outline`, `count` | `done`, and the outline carries on |
| `cancel` | the id of an `outline` | `done`, and the outline sends nothing more |

A target is either a `doc` and a `line`, or a `handle`. `budget` is 3 to 10,000 words, and 20 if it's left out. `count` is 1 to 1,000,000 entries, and 50 if it's left out. Without `levels`, an outline has them all.

**An answer** looks like this, on one line:

    {"id":3,"version":1,"say":"second branch, and more",
     "parts":[{"line":4,"kind":"branch","handle":"5f1c-3"}],
     "left_out":[{"line":2,"kind":"loop","handle":"5f1c-1"},{"line":1,"kind":"function","handle":"5f1c-0"}],
     "rest":"5f1c-1-around-0-1"}

Speak `say`. `parts` lists what it said in full, and `left_out` the first 100 parts that it didn't. If it was cut short, it ends in "and more", which counts toward the budget, and expanding `rest` carries on from where it stopped.

**A handle** is opaque. It follows the first line of its part through edits elsewhere, and through edits within that line, such as a rename. It's `gone` for good once that line's code is deleted, replaced whole, split, joined to other code or made into another kind of line, or its document is closed or opened again.

**An outline** sends `count` entries and then waits for `more`, so it can keep pace with speech. It lists the text as it was when it was asked for. Entries go out in batches of about 4 KiB, and a request that has arrived is answered before the next batch. It can't overtake those that are already on the wire, so keep `count` small.

**A refusal** is `{"id":3,"error":"gone","message":"it is gone"}`. The errors are `bad_request`, `not_open`, `out_of_range`, `wrong_version`, `nothing_there`, `gone`, `no_such_outline`, `id_in_use`, `too_large`, `too_many_open` and `server_full`. After a refused edit, open the document again.

**Limits.** A connection may hold 200 documents, with 4 MiB and 200,000 lines among them, and 8 outlines. A line of code may be 64 KiB, and a request 16 MiB. On the largest document, a question takes a few milliseconds and an edit about 20.

## What's proved, and what's tested

Proved, for every call that returns:
- A description has no more words than its budget. If any of its parts doesn't fit, it ends in "and more", accounts for that part as left out, and has a rest to carry on from. Choosing the parts and their words, and putting the description in a reply, are only tested.
- Each line that's recognized as `fn` begins a function at the top level, no earlier block runs over it, and its structure comes from its own lines alone. Recognizing the line, and reaching it by `go` or in an outline, are only tested.
- The structure is always that of the document's present text, and an edit that the document refuses changes nothing.
- An edit leaves the lines above and below it with the same text and the same ids, which are what handles name. No two lines share an id, and one that's gone never comes back. A line that keeps its id has the same code, or else was the only line edited and is the same kind of line. Writing and reading a handle's text is only tested.

Checked on every call: no word of a description is empty or holds an ASCII space.

Only tested:
- Edits give the right text, and keep the handles of code that they didn't touch, compared with a plain list of characters.
- Following `rest` gives the whole description, and Unicode spaces don't hide words from the budget.
- Guessing at broken code, the wording and the moves.
- Questions jump ahead of outlines, outlines lose nothing, and editors don't see each other's code.
- The largest sizes, on real sockets (test/run.stet).

## The files in src/

| Job | Modules |
|-|-|
| Parsing | tokens and syntax for a line, structure for how lines nest, and document for edits and ids |
| Describing | location and reading for the words, speech for the budget, describe for the two together, and moves |
| Serving | protocol, refusal, handle and answers for the messages, session and outline for one editor's state, and talk, workload and main for connections |
