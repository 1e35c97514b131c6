# Reviews

## 2027-01-07, a second review, of commit 41f0eca

One small bug was found. The code hasn't changed since the review below, so its three bugs still stand, and weren't tried again. In the examples, ` / ` stands for a line feed.

### What was tried
All of it was on the built server, over TCP, and away from the pairing of lines that the first review covered.
- 795,000 lines of up to six tokens, against a grammar written apart from the code. The two agreed on which lines have a mistake.
- 1,500 drawn correct programs, against a separate model of the outline's levels, the blocks in `where`, four moves, `definition` (75,000 questions) and `uses`. All agreed.
- The same programs with one slip each, 8,500 in all. A deleted `end`, `if`, `for` or `while`, and an added `if` or `end`, was always blamed on the right line. An added `else` wasn't (see below).
- 24,000 keystrokes, with 144,000 questions among them, many by a `rest` from an earlier version. None went over its budget or ended the connection, and each edited document's outline was that of a fresh one.
- Questions about names on 15 large documents, with Latin, Cyrillic, Chinese and Devanagari names. The slowest took 0.3 s.
- Each limit on documents, bytes, lines and outlines, at its edge. One editor with 200 documents, the most `builtins` and eight old versions. 150 rounds of opening and replacing the largest document, in which memory stayed level.
- 900 editors at once, 60 that hung up in mid-request, eight that searched without pause (another's `where` waited 5 ms at most), a stranger's handle, and a restart.
- 300,000 requests sent before reading any reply, an `open` that took 90 s to arrive, an outline paused for 130 s, and reading an outline at the pace of speech.

### Bugs

**1. An unclosed string isn't named on a misplaced `else` or `end`.** It's small, since the line is still called a mistake.
- Input: `fn f(x) / if x / else / else if x == "a / end / end`, and `next_mistake` from line 1.
- Right answer: "mistake: unclosed string". NOTES.md says that the one mistake named on a line is "an unclosed string if there is one, or else the first".
- What it did: it said "else if x equals quote a, empty, mistake: branch after the last else". Likewise `else if x == "a` with no `if` is only "else without if", and a stray `end "a` only "nothing to end".

### For the owner to decide
Each of these was seen, and could hurt a user. The worst is first.
- **An editor that reads a long outline at the pace of speech is cut off, and loses its documents and handles.** Open 4,000 lines of short functions, ask for an outline with a `count` of 6,000, and read one entry each second. The connection was reset in all six runs, on 4,000 to 200,000 lines with a `count` that covered them, mostly after about 60 s. So it was at five and ten entries a second, though not at twenty. NOTES.md says that this happens only to an editor that "doesn't read a reply" for 60 seconds, and that a slow one just hears its answers late. It isn't counted as a bug because it's the server library's way of dropping slow callers (`stet doc listener.Options.write_timeout`). An outline that was paused by a small `count` survived.
- **Typing a new line in front of an old one loses the old one's handle.** With the cursor before `fn f(x)`, type `# note` a key at a time, and then Enter. The function is as it was, one line lower, and its handle is `gone`. So is that of `print(x)`, after `x = 1` and Enter are typed before it.
- **Typing a new name can lose a handle,** though README.md gives a rename as an edit that keeps it. In `out = 1`, select `out` and type `format`. For one keystroke the line is `for = 1`, which is another kind, so the handle is `gone`.
- **A mistyped first `fn` changes what names mean in later functions.** In `Fn a() / let price = 1 / end / fn price(x) / return x / end / fn b() / return price(2) / end`, `definition` of `price` on line 8 says "let price be 1", and `uses` calls the function `price` unused. With `fn` on line 1, both are right. The rules for names ask for this, but rule 3 says that a mistake in one function never changes those after it.
- **An `else` with no `if` of its own can put the blame on a correct one.** In the text below, `next_mistake` passes over line 4, and calls line 6 "branch after the last else". README.md says that indentation is used to guess which `else` has lost its `if`, and here it shows that line 4 has.

      fn f(a, b)
        if a
          print(1)
          else
            print(2)
        else
          print(3)
        end
      end

- **Two slips can cancel, so that neither is heard.** If one loop has lost its `end` and a later block in that function its first line, `next_mistake` is `nothing_there`, though the indentation shows both.
- **Some slips sound correct.** `let y = 2(x + 1)` is "let y be 2 of x plus 1", with no mistake. `print(" ")` and `print("")` are both "print of quote unquote".

## 2027-01-07, of commit 6a97aa4

Three bugs were found. In the examples, ` / ` stands for a line feed.

### What was tried
All of it was on the built server, over TCP.
- About 75,000 drawn programs, broken and correct, each with one edit that indents, shuffles or changes its lines. The edits began and ended anywhere in a line, and had Unicode spaces. No handle was lost wrongly or led to different text, and indenting left each with its own line.
- On the same programs, following `rest` to its end at small budgets, and made-up handles. Apart from those, names in every script, odd JSON, and typical half-written code.
- The largest documents in some twenty shapes, with eight outlines open, and with memory limits from 128 to 512 MB.
- One editor sending 1,500 edits without waiting while another asks questions (it waited 50 ms at most), a slow reader, half a request during an outline, a half-closed connection, and 70 idle seconds.

### Bugs, worst first

**1. A nearly full server resets an editor's connection, where it should say `server_full`.**
- Input: start it with `STET_MEMORY=256M`. The text is 190,000 lines of `итог=итог+х`, which is 4.0 MB. Write the JSON with `\u` escapes, as Python's `json.dumps` does, so a request is 11 MB. Five editors connect and `open` it, each after the one before has its reply. Then a sixth does. Then the first sends one `edit` that replaces its whole text, with a space added at the start.
- Right answer: the last two requests are accepted or refused as `server_full`, and both connections carry on. NOTES.md says so, and allows a reset only when editors open documents at once, or the limit is 128 MB or less.
- What it did: both connections were reset with no reply, in three runs of three. So the first editor lost its documents and every handle, by formatting its file. Sent as plain UTF-8, both requests get `server_full`.
- Editors that took turns were also reset at 140, 160, 192, 320 and 512 MB. At 132 MB, a lone editor is reset by opening that text and then replacing all of it.

**2. A half-written line after a function's `end` makes that correct function sound broken.**
- Input: this text, whose line 4 isn't indented. Line 7 has just been typed.

      fn total(items)
        for item in items
          let n = item
      print(n)
        end
      end
      if ready

- Right answer: `total` is read as it is without line 7, and only line 7 is missing its end. `where` on line 4 says "loop in total", and `definition` of `n` there says "let n be item". README.md said that a function's "structure comes from its own lines alone", and says that indentation never changes what correct code means.
- What it did: `where` says "in total", and `definition` says "n is undefined". The outline calls the loop "missing its end" and line 6 "end, mistake: nothing to end", and `next_mistake` from line 1 goes to line 2. With `fn b()` put before line 7, the answers about `total` are right.
- README.md called that sentence proved, so this review corrects it to say what is.

**3. Replacing all of a largest document can take over half a second.**
- Input: open the 200,000 lines `fn ф0(а,б)` to `fn ф199999(а,б)`, which are 3.7 MB. One edit replaces them with the same lines shuffled. The JSON has `\u` escapes.
- Right answer: a reply in under half a second, as the ticket says. README.md says three tenths for `fn` lines in a new order.
- What it did: ten runs took 0.47 to 0.61 s, and five were over. With names of four Cyrillic letters, five runs took 0.60 to 0.73 s. On the same machine, the ticket's case 8 took 0.1 s, and indenting 200,000 lines of more ordinary code about 0.25 s. Few users would meet this one.

### For the owner to decide
README.md or NOTES.md allows each of these, but they could hurt a user.
- **A plain format can send an untouched line's handle to another line.** Open `fn f(a) / let n=0 / print(a+1) / n=n+1 / print(a + 1) / return n*2 / end`, and replace it all with the same lines, with spaces around each operator. Line 5 hasn't changed or moved, but its handle now leads to line 3, and nothing says so. This is the open question in NOTES.md.
- **A handle can pass to unrelated code that's spelled the same.** One edit replaces a function by a wholly different one, and both have an `else`. The old `else`'s handle leads to the new one. A `return x` that's changed in one function and written in another does the same. The ticket asks for this, but rule 4 says "never leads to other code".
- **After lines are moved, a `rest` can end early with no "and more".** `tax` is used in functions `a`, `b` and `c`, and `uses` is cut after `a`. One edit moves `c` to the top. The `rest` says the use in `b` and ends, so the one in `c` is never heard. Likewise, if `expand` is cut before a line that's then wrapped in an `if`, its `rest` ends with that `if`'s last line.
- **In broken code, indenting can end a `rest`.** Indentation guides the guess at the blocks, so a variable's uses can change. The `rest` of a `uses` was then `nothing_there`. The ticket says that such an edit loses no handle.
- **Editors that open large documents at once are reset.** Of eight at 256 MB, three were.
- **A function with a 64 KB name resets the connection** that asks for `uses` with a budget of 10,000, if it has 5,000 uses.
- **A slow reader hears its answer late.** With a `count` of 1,000,000 and a second's pause in reading, 4,500 entries came before the answer to `where`.
- **Some functions can't be found.** In a file whose lines end in a carriage return alone, all after the first are read as part of its line. A zero-width space before `fn` hides that function. Both are read out as mistakes.
