# Notes

## Open questions
None.

## Rules that must always hold
1. No attachment's contents ever reach the report, even when the file is pasted or wrapped over
   lines, or is inside or after a pasted message, and however its name or type is spaced or quoted.
   This outranks joining flowed lines.
2. Nothing in the report can be clicked, even if transfer encoding split a link across lines.
3. Every part, pasted or not, appears exactly once in the outline.
4. A part that's nested too deeply is withheld, and marked.
5. A link whose wording names a different host is noted.
6. A message can't forge the report's own lines, or send control codes to whoever reads it.
7. The report is the same however the network splits the message.
8. A pasted message's parts are reported as they would be if it were attached, apart from the rule
   on `charset`.
9. A link that flowed text wraps is listed and checked as if it were on one line.
10. A URL's own host is listed, whatever letters it's written in.
11. A ruled line never causes ordinary text to be withheld.

## Other rules
- An attachment is anything but inline text that has no file name, so an attached .txt or .html file
  is withheld too. A message/rfc822 part is unwrapped even when it's attached. An .eml file that's
  sent under any other type is withheld.
- A `name=` or `filename=` that follows white space, a closing quote or a comment counts as it does
  after a `;`, in a pasted header too. One inside another parameter's quoted value doesn't, and nor
  does one in markup that follows a pasted header at once. An unquoted `boundary` still takes the
  rest of its parameter, so that multipart is withheld as one whose boundary never appears.
- A part that's too deep gets one marked line in the outline, which stands for all that it holds.
- Text outside a multipart's boundaries is left out, with no mark.
- The parts that are shown are text/plain, text/html, text/rfc822-headers, message/feedback-report
  and message/delivery-status. Every version in a multipart/alternative is shown.
- Text in `utf-16` or `ucs-2` with no byte order mark is read in the order that gives more ASCII
  characters, and as little-endian on a tie.
- Text inside a multipart that's marked or named as a file is withheld as an attachment.
- A part is withheld as unclear if its Content-Type fields are malformed or disagree, if it gives
  two boundaries or transfer encodings, if its transfer encoding is unknown, if a lone CR hides a
  Content- field or its header's end, or if it's a forwarded message with no header. A message whose
  lines all end in CR is read as one such header, so its size is given as 0.
- In the header of a part that may be a file, a line that's neither a field nor indented isn't shown.
- If a multipart reuses the boundary of one around it, the outer one gets it.
- Of each message's header, only From, Sender, Reply-To, Return-Path, To, Cc, Date, Subject,
  Message-ID, Received and X-Originating-IP are shown.
- Inside text, these are withheld and marked: uuencoded files, lines of Base64, and the body after a
  pasted header that announces a file, up to its boundary or the end of the text. So a sender can
  get their own text withheld, though not without a mark. A file that's pasted with no header or
  encoding is just text.
- A ruled line is three or more `=` and nothing else, after any indent or `>` marks. It's never
  Base64, so it ends a run or a body of that, and flowed text doesn't join it into one. Inside any
  other file, it's withheld with the rest.
- A pasted header announces a file by `attachment` or `form-data`, by a `name` or `filename`, or by
  any type but readable text, a multipart or a forwarded message, even on a folded line.
- That file begins after a blank line, or at the first line that's neither a field nor a field's
  continuation. A continuation is indented more than the header's fields, or begins with `name=` or
  `filename=`. A line that begins with a URL isn't a field.
- A message that's pasted into a text/plain part is unwrapped. Its header is an unbroken run of
  unindented fields and their indented continuations, which includes From and Content-Type and ends
  at a blank line. A header that announces a file, or lies inside one, doesn't count.
- A pasted multipart's body is its first boundary line through its closing one, or to the text's
  end. A Base64 body is the lines of only Base64 straight after the blank line. Any other goes up to
  whatever next begins a pasted message or announces a file, or to the text's end.
- A pasted body ends with its last line that isn't blank, without the line break. With no body,
  nothing is unwrapped. The search goes on after each body.
- A line that begins with `>` or a URL isn't a pasted message's field. A line that has only spaces
  or invisible characters is blank. A line of a Base64 body may end in spaces.
- A header with no body still ends the body before it. So does a uuencoded file's `begin` line. All
  of a header that announces a file stays in the text, but a dashed line above it is the body's.
- A pasted HTML body also ends at Base64 or a wrapped `data:` URL that comes after its last tag.
- If an unclosed pasted multipart's last part is Base64 text or a Base64 message, the body ends with
  the lines of Base64 straight after that part's header. If it's other HTML or encoded text, a file
  in that part ends the body, as it would any other.
- A multipart's first boundary line may be its closing one. It ends a file before it that has no end
  of its own. If it's inside any other file, there's no body.
- A pasted header stays quoted, and a note that counts the body's lines stands in the body's place.
  The text is marked `[pasted message]` once, and gets no hosts, or other notes or marks, from a
  body.
- A pasted message's parts come after the text, and its top part is one level below it. They count
  toward the limits on depth and parts, and may hold pasted messages too.
- A pasted `charset` applies only to Base64 and quoted-printable text. Other text is measured in
  UTF-8. Unencoded header fields are read as they were pasted.
- HTML's hidden text is shown. Scripts, styles and comments aren't, but their URLs' hosts are listed.
- A `data:` link is withheld. So is the file in any other `data:` URL that gives a type.
- That type's parameters may have spaces around a `;` or in a value, quoted values or a `%`, and
  anything but an unquoted `:` or `,` if the last is `base64`. With any other last one, such a type
  is prose if a space follows its comma, unless a quote or bracket opened it and it ends in a value
  of one word. Another `data:` URL in a quoted value begins the file.
- If a quote or bracket opened that URL, its file goes up to the matching one, or to a blank line if
  that comes first. After `<`, a file that isn't Base64 also takes the rest of its first line.
- If nothing opened it, a file ends with its word. But Base64 that reaches the end of its line goes
  on through each line that has only Base64's characters, even if that's a word such as `Thanks`.
- A URL's later lines may have the `>` marks of its first. They're noted and marked as pasted data,
  and a line counts even if the text after its closing quote is shown.
- Brackets go by a mark's neighbors, so `bill.pdf` gets them too, while `$12.50` and `10:30` don't.
  Nor does an address in hex, or as one or two numbers, such as `0xC0.0x00.0x02.0x01` or `192.513`.
  Any scheme before it does.
- Invisible characters are dropped, and control codes become U+FFFD.
- Hosts are listed in the order found, as a browser would look them up: in lower case, with `xn--`
  for other alphabets, and with numeric addresses in their usual form. Redirects' targets count.
- A URL's host that has letters or symbols outside ASCII is listed as far as a reader would take it,
  and then whole, up to any punctuation. Only the first counts as a name in a link's wording.
- A link that's been disabled with `[.]`, `[:]` or `[://]` gives the same hosts as without them.
- A host that begins with `!` or `=` has brackets around that, so it can't pass for a note or a
  heading.
- A bare word with a dot counts as a host unless it ends in a number, a single letter, a common file
  extension or a capitalized word. There's no list of top-level domains.
- An IPv6 address counts in the same places as an IPv4 one, if its first group has four digits. Any
  other counts only in a URL, after `=`, or in brackets with a port. One that has two groups and no
  decimal digit has to be a whole word, so `Feed::add(x)` isn't a host.
- A link is an `<a>`, an `<area>`, a submit button, a `v:` shape with an `href`, or `word <URL>` on
  one line of plain text. Markdown's `[word](URL)` and a `<URL>` on the line after its wording get no
  note, though their hosts are listed.
- A submit button is a `<button>` whose type isn't `button` or `reset`, or an `<input>` of type
  `submit` or `image`. Its wording is its label, which is shown. An `<input>`'s is its `value` or
  `alt`.
- A submit button leads to its `formaction`, or else to its form's `action`. With neither, it isn't a
  link. Its form is the one that its `form` attribute names, or else the one around it.
- A page is also checked as Outlook reads it, with the markup in each `<!--[if …]>` comment, whatever
  the condition. So a link can begin in such a comment and have its wording outside. A comment's text
  isn't shown, and its forms and `<base>` don't count.
- Outlook's reading skips what `!mso` or `!vml` leaves to other programs. Its shapes count outside
  comments too.
- Text inside links of two kinds, such as a button in an `<a>`, is the wording of both.
- A subdomain is a different host, apart from `www.`, so honest newsletters get some notes too.
- A `mailto:` leads only to its first recipient, but the hosts of all are listed, with those in its
  `to`, `cc` and `bcc`. An address in its subject or body isn't.
- A URL in a wording also names any host that its user name looks like, as in
  `https://bank.example@evil.example`. That one isn't listed. A mailbox's name never counts.
- In a link's wording, a capitalized ending counts if it has up to four letters or a path, so
  `Bank.Info` and `Mr.Lee` are names. Circled letters and lookalike dots count as plain ones.
- A wording is checked whole, without what's hidden, and without what may be: tiny, transparent or
  positioned text, what a style sheet may hide, pictures' `alt`, and gaps around inline blocks. So
  an honest link can get a note with a name that its reader doesn't see.
- As in a browser, a tag inside a table or an object doesn't end a link around it.
- A text/plain part with `format=flowed`, pasted or not, has its lines joined after it's decoded.
  Parameters and their values may be in any case.
- A flowed line's marks are its leading `>` characters. One space after them, or at the start of a
  line with none, is padding. A line with no marks loses its padding.
- If a flowed line ends in a space and the next has as many marks, that one is joined on without its
  marks and padding. With `delsp=yes`, each join drops that one space.
- A line that's blank after its marks, or is `-- ` after its marks and padding, is never joined.
- Links, hosts and pasted messages are found in the joined text, and a pasted body is counted and
  measured as joined. The flowed part's own size doesn't change.
- Flowed lines end in CR, LF or both. As elsewhere, spaces and invisible characters are blank.
- If flowed text has a file or Base64 in it, by its lines as they were sent, these stay apart from
  the line before: a file's announcement, its first line, a From or Content-Type field, and a dashed
  line that has come before or has a field after it. The line after such a boundary does too.
- So do lines of Base64 and the line after them, in a `data:` URL too, unless `delsp=yes` makes them
  one word that's still withheld. Base64 that continues a URL's word is part of the URL, and that
  word ends at white space, `<`, `>` or `"`. Long Base64 that's wrapped in a pasted field is indented
  and withheld, and its message is unwrapped.
- In a file's header, a flowed line continues a field only inside quotes or with a parameter. Any
  other is the file's first line. The lines inside a file are joined.
- Padding stays on a file's line that would pass for its boundary, and on a folded line of an
  announcement, unless that follows `;` or `:`.
- A file's name or type that's over 256 bytes loses its middle.
- A client that closes normally partway through a message gets a report on what it sent. One that
  sends nothing gets nothing.
- One message may delay others. A hostile 4 MiB text part holds a core for up to about two seconds,
  and that core's other clients wait. If that text is the wording of an `<a>`, a button and a shape
  at once, each is checked, which can take about eight. No text may take much longer, however many
  messages are pasted or nested in it.
