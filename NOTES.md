# Notes

## Open questions about the spec
- **Which language is read?** The spec doesn't give one. We chose a small one with a statement on each line and blocks that close with `end`, since words are easier to hear than braces.
- **Do two connections share a document?** We assumed not. A document belongs to the connection that opened it and is dropped with it, so there is no sign-in and nothing is saved.
- **Is sending the whole text again an edit?** We assumed not. It starts a new document, and the old handles are gone. Guessing which of two equal lines a handle meant could lead to the wrong code.

## Rules that must always hold
1. A description never has more words than I asked for.
2. If something was left out, I'm told so, and I get handles that lead to it.
3. A mistake in one function never hides or changes the functions after it.
4. A handle follows its code through edits elsewhere, or says that it is gone. It never leads to other code.
5. The server's text is my editor's text: an edit is applied exactly, or is refused and changes nothing.
6. A question about the cursor doesn't wait for an outline to finish, and the outline loses nothing by it.
