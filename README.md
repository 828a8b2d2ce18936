# inertmail

inertmail is a TCP server that makes forwarded scam mail safe for an abuse desk to read. A ticket
system sends it each raw message before anyone opens that, and gets back a report in plain text. The
server unwraps nested messages, disables links, replaces attachments with descriptions, and notes
links whose wording names a different host. It stores nothing, and connects to nothing.

## Running it
Build the server and start it, from the top of this project. It keeps running until you press
Ctrl-C, so it needs a terminal of its own.

    stet build
    tmp/main --listen 127.0.0.1:2526

Once it says that it's listening, send it the sample complaint from a second terminal, in the same
folder.

    python3 examples/send.py 127.0.0.1 2526 < examples/complaint.eml

That prints this report:

```
== Part 1: multipart/mixed ==
From: Ann Lee <ann[@]customer[.]example>
Subject: Fwd: Your account is locked

== Part 2: text/plain ==
| Is this real?

== Part 4: multipart/mixed ==
From: Bank <help[@]evil[.]example>
Subject: Your account is locked

== Part 5: text/html ==
| Pay $12.50 at www[.]bank[.]example <https[:]//evil[.]example/login>
! Misleading link: names www[.]bank[.]example, but leads to evil[.]example

== Part 6: application/pdf ==
! Withheld (attachment): 9 bytes, SHA-256 e5c62df5dab5c87b6a015ef3d43597074d1eec433b15f51aec63b8582d0e4ab4
! File name: bill[.]pdf

== Outline ==
1 multipart/mixed
  2 text/plain, 13 bytes
  3 message/rfc822
    4 multipart/mixed
      5 text/html, 78 bytes [misleading links]
      6 application/pdf "bill[.]pdf", 9 bytes [withheld: attachment]

== Hosts ==
customer[.]example
evil[.]example
www[.]bank[.]example

== End ==
```

Any client works the same way. It connects, sends one raw message, and closes its sending side, as
`nc -N` does. It then reads the report until the server closes the connection. There's no sign-in or
TLS, so listen on a private address.

## Reading a report
The report is UTF-8, and has to be shown as plain text, not as HTML or Markdown. Each part is sent
as soon as it has arrived, and an outline of the parts and a list of the hosts come last. Lines that
begin with `|` are the message's text, and those with `!` are the server's notes. **A report is
complete only if its last line is `== End ==`.**

A message whose source is pasted into plain text, or quoted there by a bounce, is unwrapped too. Its
header stays in the text, `! Unwrapped below (pasted message): 2 lines` stands in for its body, and
its parts follow one level below.

Plain text that's marked `format=flowed` has its wrapped lines joined first, so that a wrapped link
or pasted message can be read whole. Lines stay apart where joining them might show a file.

## Limits
Files, links and hosts in text are found by rules of thumb, which NOTES.md gives. These are the
known limits, grouped by what they cost you.

### You may see some of a file
- A pasted file's first lines are shown if they look like fields or their continuations, and no
  blank line comes first. So is what follows a line in it that repeats the dashed line above its
  header.
- A file in yEnc or BinHex is shown. So is a uuencoded one whose mode isn't three or four digits, as
  in `begin 100644 a.txt`, and any file that's pasted with no header or encoding.
- Base64's last line is shown after a pasted quoted-printable text, if it ends in `=` and more text
  follows. Short lines of Base64 are also shown after a blank line or a row of `=`.
- A `data:` URL's file is shown if it has no type, if its type is wrapped twice other than beside a
  `;`, or if it isn't Base64 and its type reads as prose, as in `data:text/html; however, Ann`.
- The rest of a `data:` URL's file is shown after a blank line, or after a stray closing quote or
  bracket. If none opened the URL, its later lines are shown unless they have only Base64. So is
  the rest of an unquoted one that's wrapped in HTML's source or in a header field.
- A file in an HTML part's own source is shown, since its lines are run together. In a pasted
  message, that includes one before a later boundary line, and Base64 with no header that has a tag
  after it.
- Where a file is withheld from an HTML part, any `<a>` links in it still give hosts and notes.
- In flowed text, a line of Base64 is shown if `delsp=yes` joins it straight on to a URL's own word,
  or if it's wrapped from one of a pasted message's shown fields.
- If a part's `name=` line has no `;` before it and no indent, its header has ended there. That line
  and the rest are shown as text.

### A link may mislead you
A link with no note may still be misleading. These get none:
- Markdown's `[word](URL)`, and a `<URL>` on the line after its wording, aren't checked.
- Nor is a `<URL>` that has been disabled with `[.]`, or that has an invisible character just after
  its `<` or alone before it.
- Some wordings aren't read as names, such as `Login.Online`, `www.銀行.com`, `Amazon.de-Konto` and
  `paypal.com<sup>1</sup>`. Nor is a name that's split over two links, or is in a button's
  `<label>`.
- A `<base>` inside a `<template>` or an `<svg>` is believed, though a browser ignores it.
- A `mailto:` link is checked only against its first recipient.

Some honest links do get a note:
- A subdomain counts as a different host, apart from `www.`, so many newsletters get notes.
- A wording may be read as a name that it isn't, such as `ann.lee` in `ann.lee+isp@a.example`,
  `www.shop` in `http://www.shop.中国/`, or the end of Outlook's `[cid:…]`.
- Hidden text in a wording counts, and a link that's left open in a table's cell takes the next
  cells' words too.

With no scheme before it, an address in hex or as one or two numbers gets no brackets, as with
`0xC0.0x00.0x02.0x01` or `192.513`. Nor does `www。銀行。com`. A browser would open any of them if you
copied it in.

### You may miss some text
This text is lost with no mark:
- If a pasted body has no clear end, the complainer's words after it are read as part of it. After
  pasted HTML they can vanish, either all of them if the page stops inside a style sheet, or just an
  address in angle brackets.
- Text outside a multipart's boundaries is left out.
- Text in UTF-32 is garbled. So is a header's encoded word in little-endian `utf-16` with no byte
  order mark.

This text is taken for a file, so it's withheld and marked, and its links and hosts are missed:
- A line such as `begin 2027 safely` takes all the text after it, even if wrapping made that line.
- A heading in a rule, such as `====Evidence====` at 60 columns, goes with any one-word lines under
  it.
- A pasted field such as a web server's `Content-Type: application/json` takes the rest of the text.
- A date in brackets, as in `(Data:07/01/2027, pague aqui)`, is read as a `data:` URL, and takes the
  rest of what's in them.

A pasted message isn't unwrapped or decoded if its source is in an HTML part, is indented or is
behind `>` marks, or if flowed text wraps its header just before a `--`. Nor is an ordinary inline
forward, which has no `Content-Type`.

### A host or a file's description may be wrong
- **A pasted attachment that's cut at 4 MiB gets the size and hash of its first piece.** Only the
  text around it is marked `[cut short]`.
- A file's name that's padded with invisible characters may be given as just `…`.
- A URL's host with letters or symbols outside ASCII may be listed twice, since Chinese puts no
  space after one: as far as a reader would take it, and then whole, if DNS allows that length.
  **Either may be the wrong one.** `http://www.evil.中国/` lists `www[.]evil` too, and
  `http://b.example谢谢` lists a host that nobody meant.
- A piece of a host is listed as one if a soft hyphen or a line break splits it in an `href`, or
  quoted-printable does in source that isn't decoded. So are `ann.lee` and a `cid:`, as above.
- A name with no scheme is missed if it's in Chinese or Korean letters, or follows a URL's path with
  no space, as in `http://a.example/，或者www.b.example`. So is a redirect's target that isn't a full
  URL, as in `?u=www.evil.example`, `/amp/s/evil.example` or `?u=https-3A__evil.example`.

### A report may be cut short, or be late
A message, or a file that's attached to it, can be any size.

| Limit | What happens past it |
|-|-|
| 32 levels of nesting. A forward usually takes two | The part is withheld and marked |
| 1 MiB for one header | The part is withheld and marked |
| 4 MiB of text in one part, with all that's pasted into it | The rest of that part is left out, and it's marked |
| 65,536 characters that pasted charsets add to a message, by misreading raw ones | The rest of that pasted text is left out, and it's marked |
| 8,388,608 lines searched for the ends of one text's pasted bodies, or for flowed lines to join, at all levels | The bodies that are left count as added characters, so long ones are cut and marked |
| 50,000 hosts | The list says that it's incomplete |
| 50,000 parts | The report ends with `== Stopped: more than 50000 parts ==` |
| 60 s of silence, or 10 minutes with nothing to report | The connection is closed |
| 60 s in which the client leaves a waiting report unread | The connection is reset |
| 10 s of processor time without a pause | The connection is reset |

A client should read the report while it sends, if the message is over 64 MiB or may take a minute
to send. **A slow client that reads only at the end, as `examples/send.py` does, can be reset far
below 64 MiB.** It happens with 10 MB of text on a slow line.

One message may delay others. A hostile 4 MiB text part holds a core for two or three seconds, and
that core's other clients wait. It can take up to about eight if the text is the wording of several
links at once.

## What's proved
- **Links.** Nothing that the server sends has any of these, however the message was encoded:
  - a colon before `/` or `\`, between a letter and anything but white space, or between a digit and
    a letter
  - a dot just before a letter or `%`, or a dotted decimal IP address's run of dots and digits
  - an `@` just before a name, or `\\`

  Disabling links only adds brackets. These are the ASCII marks: turning `。` and other wide dots in
  a name into `.` is only tested.
- **Control codes.** Nothing that's sent has the UTF-8 for a control code other than a tab or a line
  feed, for a line or paragraph separator, or for a mark that overrides the direction of text.
- **Forged lines.** Whatever is put in a line, it stays one line, and begins with `=`, `!` or `|`
  only if it's a heading, a note or quoted text. In its own section, a part's text gives only quoted
  lines, and the notes on pasted files, pasted messages and misleading links. Until the message
  ends, every heading is a part's. The last line is then `== End ==`, unless there were too many
  parts.
- **Attachments.** If a part's header is read as attached, as unclear, or as anything but readable
  text, the part has no text in the report, and no pasted message is unwrapped from it. A forwarded
  message is unwrapped even if it's attached. **Pasted attachments are only partly covered:** their
  source is also in the text that they were pasted into, and taking it out of that is only tested.
- **Ordinary text.** Any other text part is shown unless it's too deep. Which of its lines are shown
  is only tested.
- **The outline.** Each part whose header has been read, pasted or not, gets exactly one line in it,
  in order, with its number, its depth and its type. A type of over 256 bytes is left out of the
  proof.
- **Depth.** A part's depth is one more than the number of parts that it's inside, counting any text
  that it was pasted into. If that's over 32, its body and its fields, such as From and Subject, are
  withheld, and the outline says that it's nested too deeply. Its type and file name are still
  given, and a pasted header is still quoted in its text.
- **Misleading links.** Every link that's found in an HTML part, or in a line of plain text that's
  shown, is checked. If a host that's found in its wording differs from the link's by more than
  `www.`, the part gets a note with both.
- **Hosts.** Each host that's found in an HTML part's markup is listed, unless the list is full. Two
  steps of that are proved: the host is added unless the list is flagged as full, and each host
  that's in the list at the end gets a line. It's only tested that hosts stay in the list, that it
  isn't flagged before 50,000, and that the report then says so.

It isn't proved that a report gets finished. If the server panics on a message, or runs out of time
or memory for it, the connection ends without `== End ==`. All the proofs take the claims of Stet's
own libraries as given.

## What's checked at run time
The proofs of the outline and of depth rely on three things about the mail library's reader. If one
were ever false, that connection would end without `== End ==`.
- A part's body comes after its header, and ends before the next header or the end of the input.
- Each reader splits only one multipart.
- No part deeper than 32 is split into others.

## What's only tested
Tests check each of these, and no proof does:
- Finding each part's header and boundaries, which includes passing a nested part's bytes on to its
  own reader. Generated trees check this, on both sides of the depth limit, and malformed mail is
  compared with the mail library's whole-message parser.
- Telling from a header that a part is attached or unclear, and passing that on to the parts inside.
  Tests draw the parameters and the spacing before a file's name, in sent and pasted headers.
- That a file's lines don't get into its name or its shown fields when its header is malformed.
- Finding hosts and links, which include forms' buttons and the links that only Outlook reads, and
  working out what a link's wording looks like and where it leads. These go by rules of thumb, which
  NOTES.md lists. No page is laid out, so a link with no note may still be misleading. Tests draw
  hosts from many alphabets, the places where an IPv6 address stands, and a `mailto:`'s recipients.
- Finding files inside text that are pasted, uuencoded or in `data:` URLs, and where they end. These
  go by rules of thumb too. Tests draw their headers and types, their line ends and where they're
  wrapped, and ruled lines among them.
- Finding pasted messages and where their bodies end, the rule on their `charset`, and that their
  parts are reported as if attached. Tests draw trees and compare the two reports, and draw texts
  with files among the messages. A script runs the largest and deepest ones.
- Joining flowed lines, which is compared with a plain model, and that it shows no file. Tests wrap
  links and headers at every place, and draw texts with files whose lines end in spaces. The proofs
  about links apply to the lines once they're joined.
- That an honest link gets no note. It's proved only for the comparison of one pair of hosts.
- Decoding text, which includes guessing UTF-16's byte order, turning HTML into text, and that no
  ordinary line is left out or gets needless brackets.
- The two limits on pasted text, on the characters that it gains and the lines that are searched.
- Which header fields are shown, the hosts in them and in text, and the outline's other marks.
- That the report is valid UTF-8, that its sections come once each, that all of it is sent, and that
  it's the same however the network splits the message.
