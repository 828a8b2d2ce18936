# Notes

## Rules that must always hold
Rules 1, 2, 5, 8, 9 and 10 rest partly on rules of thumb. README.md's limits give the known cases
where the program falls short of them.

1. No attachment's contents reach the report, even when the file is pasted or wrapped over lines, or
   is inside or after a pasted message, and however its name or type is spaced or quoted. This
   outranks joining flowed lines.
2. Nothing in the report can be clicked, even if transfer encoding split a link across lines.
3. Every part, pasted or not, appears exactly once in the outline.
4. A part that's nested too deeply is withheld, and gets one marked line for all that it holds.
5. A link whose wording names a different host is noted.
6. A message can't forge the report's own lines, or send control codes to whoever reads it.
7. The report is the same however the network splits the message.
8. A pasted message's parts are reported as they would be if it were attached, apart from the rule
   on `charset`. They count toward the limits on depth and parts, and may hold pasted messages too.
9. A link that flowed text wraps is listed and checked as if it were on one line.
10. A URL's own host is listed, whatever letters it's written in.
11. A ruled line, which is three or more `=` and nothing else after any indent or `>` marks, never
    causes ordinary text to be withheld.

## Other rules

### Connections
- A client that closes normally partway through a message gets a report on what it sent. One that
  sends nothing gets nothing.
- No text may take much longer than README.md says, however many messages are pasted or nested in
  it.

### Parts and their headers
- The parts that are shown are inline text/plain, text/html, text/rfc822-headers,
  message/feedback-report and message/delivery-status. Every version in a multipart/alternative is.
- Anything else is an attachment, and so is text that has a file name or is inside a multipart
  that's marked or named as a file. A message/rfc822 part is unwrapped even when it's attached, but
  an .eml file under any other type is withheld.
- A `name=` or `filename=` that follows white space, a closing quote or a comment counts as it does
  after a `;`, in a pasted header too. One inside another parameter's quoted value doesn't, and nor
  does one in markup that follows a pasted header at once. One after an unquoted `boundary` is read
  as more of that, so the multipart is withheld as one whose boundary never appears.
- A part is withheld as unclear if its Content-Type fields are malformed or disagree, if it gives
  two boundaries or transfer encodings, if its transfer encoding is unknown, if a lone CR hides a
  Content- field or its header's end, or if it's a forwarded message with no header. A message whose
  lines all end in CR is read as one such header, so its size is given as 0.
- If a multipart reuses the boundary of one around it, the outer one gets it.
- Of each message's header, only From, Sender, Reply-To, Return-Path, To, Cc, Date, Subject,
  Message-ID, Received and X-Originating-IP are shown. If the part may be a file, a line that's
  neither a field nor indented isn't shown.
- A file's name or type that's over 256 bytes loses its middle.

### Text
- Text in `utf-16` or `ucs-2` with no byte order mark is read in the order that gives more ASCII
  characters, and as little-endian on a tie.
- A line ends in CR, LF or both. It's blank if it has only spaces or invisible characters.
- In what's shown, invisible characters are dropped, and control codes become U+FFFD.
- Brackets go by a mark's neighbors, so `bill.pdf` and any scheme get them, while `$12.50` and
  `10:30` don't. A host that begins with `!` or `=` has them around that.
- HTML's hidden text is shown. Scripts, styles and comments aren't, but their URLs' hosts are
  listed.

### Files in text
- These are withheld and marked: uuencoded files, lines of Base64, and the body after a pasted
  header that announces a file, up to its boundary or the end of the text.
- A pasted header announces a file by `attachment` or `form-data`, by a `name` or `filename`, or by
  any type but readable text, a multipart or a forwarded message, even on a folded line.
- That file begins after a blank line, or at the first line that's neither a field nor a field's
  continuation. Here a field's name has only letters, digits, `-` and `_`, and isn't a URL's scheme.
  A continuation is indented more than the header's fields, or begins with `name=` or `filename=`.
- A ruled line is never Base64, so it ends a run or a body of that, and flowed text doesn't join it
  into one. Inside any other file, it's withheld with the rest.

### `data:` URLs
- A `data:` link is withheld. So is the file in any other `data:` URL that gives a type.
- That type's parameters may have spaces around a `;` or in a value, quoted values or a `%`, and
  anything but an unquoted `:` or `,` if the last is `base64`. With any other last one, such a type
  is prose if a space follows its comma, unless a quote or bracket opened it and it ends in a value
  of one word. Another `data:` URL in a quoted value begins the file.
- If a quote or bracket opened the URL, its file goes up to the matching one. After `<`, a file that
  isn't Base64 also takes the rest of its first line.
- If nothing opened it, a file ends with its word. But Base64 that reaches the end of its line goes
  on through each line that has only Base64's characters or `%`, even a word such as `Thanks`.
- A URL's later lines may have the `>` marks of its first. They're noted and marked as pasted data,
  and a line counts even if the text after its closing quote is shown.

### Pasted messages
- Only a text/plain part is searched. A header is an unbroken run of unindented fields and their
  indented continuations, which includes From and Content-Type and ends at a blank line. Here a
  field may have any name that RFC 5322 allows, but doesn't begin with `>` or a URL. A header that
  announces a file, or lies inside one, doesn't count.
- A multipart's body is its first boundary line, which may be its closing one, through its closing
  one or to the text's end. That first line ends a file before it that has no end of its own. If
  it's inside any other file, there's no body.
- A Base64 body is the lines of only Base64 straight after the blank line. They may end in spaces.
- Any other body goes up to the next message's header, even one with no body, or a file's
  announcement or `begin` line, or the text's end. All of that announcement stays in the text, but a
  dashed line above it is the body's. An HTML body also ends at Base64 or a wrapped `data:` URL
  after its last tag.
- If an unclosed multipart's last part is Base64 text or a Base64 message, the body ends with the
  lines of Base64 straight after that part's header. If it's other HTML or encoded text, a file in
  that part ends the body, as it would any other.
- A body ends with its last line that isn't blank, without the line break. With no body, nothing is
  unwrapped. The search goes on after each body.
- The text is marked `[pasted message]` once, and gets no hosts, or other notes or marks, from a
  body.
- A pasted `charset` applies only to Base64 and quoted-printable text. Other text is measured in
  UTF-8. Unencoded header fields are read as they were pasted.

### Flowed text
- A text/plain part's lines are joined after it's decoded, whether it's pasted or not.
  `format=flowed` and `delsp=yes` may be in any case.
- A line's marks are its leading `>` characters. One space after them, or at the start of a line
  with none, is padding. A line with no marks loses its padding.
- If a line ends in a space and the next has as many marks, that one is joined on without its marks
  and padding. With `delsp=yes`, each join drops that one space. A line that's blank after its
  marks, or is `-- ` after its marks and padding, is never joined.
- The part is measured before its lines are joined. A pasted body in it is counted and measured
  after.
- If the text has a file or Base64 in it, by its lines as they were sent, these stay apart from the
  line before: a file's announcement, its first line, a From or Content-Type field, and a dashed
  line that has come before or has a field after it. The line after such a boundary does too.
- So do lines of Base64 and the line after them, in a `data:` URL too, unless `delsp=yes` makes them
  one word that's still withheld, or part of a URL's word. That word ends at white space, `<`, `>`
  or `"`. Long Base64 that's wrapped in a pasted field is indented and withheld, and its message is
  unwrapped.
- In a file's header, a line continues a field only inside quotes or with a parameter. Any other is
  the file's first line. The lines inside a file are joined.
- Padding stays on a file's line that would pass for its boundary, and on a folded line of an
  announcement, unless that follows `;` or `:`.

### Hosts
- Hosts are listed in the order found, spelled as a browser would look them up: in lower case, with
  `xn--` for other alphabets, and with numeric addresses in their usual form. A full URL inside
  another counts, as a redirect's target does.
- A link that's been disabled with `[.]`, `[:]` or `[://]` gives the same hosts as without them.
- Punctuation such as `，` ends a URL's host, and so does `。` beside a symbol or a letter of a script
  like Chinese.
- A bare word with a dot counts as a host unless it ends in a number, a single letter, a common file
  extension or a capitalized word. There's no list of top-level domains.
- An IPv6 address counts in the same places as an IPv4 one, if its first group has four digits. Any
  other counts only in a URL, after `=`, or in brackets with a port. One that has two groups and no
  decimal digit has to be a whole word, so `Feed::add(x)` isn't a host.
- The hosts of all a `mailto:` link's recipients are listed, with those in its `to`, `cc` and `bcc`.
  An address in its subject or body isn't.

### Links
- A link is an `<a>`, an `<area>`, a submit button, a `v:` shape with an `href`, or `word <URL>` on
  one line of plain text.
- A submit button is a `<button>` whose type isn't `button` or `reset`, or an `<input>` of type
  `submit` or `image`. Its wording is shown, and an `<input>`'s is its `value` or `alt`.
- It leads to its `formaction`, or else to its form's `action`. With neither, it isn't a link. Its
  form is the one that its `form` attribute names, or else the one around it.
- Text inside links of two kinds, such as a button in an `<a>`, is the wording of both. As in a
  browser, a tag inside a table or an object doesn't end a link around that.
- A page is also checked as Outlook reads it, with the markup in each `<!--[if …]>` comment,
  whatever the condition, and without what `!mso` or `!vml` leaves to other programs. So a link can
  begin in such a comment and have its wording outside. Shapes count outside comments too, but a
  comment's forms and `<base>` don't count.
- A wording is checked whole, without what's hidden, and without what may be: tiny, transparent or
  positioned text, what a style sheet may hide, pictures' `alt`, and gaps around inline blocks.
- In a wording, a capitalized ending counts if it has up to four letters or a path, so `Bank.Info`
  and `Mr.Lee` are names. Circled letters and lookalike dots count as plain ones.
- A URL in a wording names its host only as far as a reader would take it. It also names any host
  that its user name looks like, as in `https://bank.example@evil.example`, and that one isn't
  listed. The name just before a mailbox's `@` doesn't count.
