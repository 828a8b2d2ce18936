# inertmail

A TCP server that makes forwarded scam mail safe to read. It unwraps nested messages as they stream
through, disables links, replaces attachments with descriptions, and notes links whose wording names
a different host. It stores nothing, and connects to nothing.

## Running it

    stet build
    tmp/main --listen 127.0.0.1:2526

A client connects, sends one raw message, and closes its sending side, as `nc -N` does. It reads the
report until the server closes the connection. There's no sign-in or TLS, so listen on a private
address.

    python3 examples/send.py 127.0.0.1 2526 < examples/complaint.eml

```
== Part 1: multipart/mixed ==
From: Ann Lee <ann[@]customer[.]example>
Subject: Fwd: Your account is locked

== Part 2: text/plain ==
| Is this real?

== Part 4: multipart/mixed ==
From: Bank <help[@]evil[.]example>
Subject: Your account is locked

== Part 5: text/html ==
| Pay $12.50 at www[.]bank[.]example <https[:]//evil[.]example/login>
! Misleading link: names www[.]bank[.]example, but leads to evil[.]example

== Part 6: application/pdf ==
! Withheld (attachment): 9 bytes, SHA-256 e5c62df5dab5c87b6a015ef3d43597074d1eec433b15f51aec63b8582d0e4ab4
! File name: bill[.]pdf

== Outline ==
1 multipart/mixed
  2 text/plain, 13 bytes
  3 message/rfc822
    4 multipart/mixed
      5 text/html, 78 bytes [misleading links]
      6 application/pdf "bill[.]pdf", 9 bytes [withheld: attachment]

== Hosts ==
customer[.]example
evil[.]example
www[.]bank[.]example

== End ==
```

The report is UTF-8, and has to be shown as plain text, not as HTML or Markdown. Each part is sent as
soon as it has arrived. Lines that begin with `|` are the message's text, and those with `!` are the
server's notes. **A report is complete only if its last line is `== End ==`.**

A message whose source is pasted into plain text, or quoted there by a bounce, is unwrapped too. Its
header stays in the text, `! Unwrapped below (pasted message): 2 lines` stands in for its body, and
its parts follow one level below, as if it were attached.

Plain text that's marked `format=flowed` has its wrapped lines joined first, so a wrapped link or
pasted message is read as if it were whole. Lines stay apart where joining them would show a file.

| Limit | Past it |
|-|-|
| 32 levels of nesting. A forward usually takes two | The part is withheld and marked |
| 4 MiB of text in one part | The rest of that part is left out, and it's marked |
| 65,536 characters that pasted charsets add to a message, by misreading raw ones | The rest of that pasted text is left out, and it's marked |
| 8,388,608 lines searched for the ends of one text's pasted bodies, or for flowed lines to join, at all levels | The same, for the bodies that are left |
| 1 MiB for one header | The part is withheld and marked |
| 50,000 parts | The report ends with `== Stopped: more than 50000 parts ==` |
| 50,000 hosts | The list says that it's incomplete |
| 60 s of silence, or 10 minutes with nothing to report | The connection is closed |

A message or an attachment can be any size. But to send more than 64 MiB, a client should read the
report while it sends.

A pasted message isn't unwrapped if its source is in an HTML part, is indented or is behind `>`
marks. Nor is an ordinary inline forward, which has no `Content-Type`. If a pasted body has no clear
end, the complainer's words after it are read as part of it.

Text can't always say where a URL's host ends, since Chinese puts no space after one. So a host with
letters or symbols outside ASCII may be listed twice: as far as a reader would take it, and then
whole, as a browser would look it up. **Either may be the wrong one.** `http://www.evil.中国/` lists
`www[.]evil` too, and `http://b.example谢谢` lists a host that nobody meant. Punctuation such as `，`
ends the host, and so does `。` beside a symbol or a letter of a script like Chinese. If the words
that run on make it too long for DNS, the whole one isn't listed.

A file's name counts even if the `;` before it is missing. But if its line isn't indented either, a
part's header has ended there, so that line and the rest are shown as text.

An encoded word in a header field that's in `utf-16` with no byte order mark is read as big-endian.

Where a file is pasted into text, some of it can't be told from the text around it, and is shown:
- Its first lines, if they look like fields or their continuations and no blank line comes first.
- What follows a line in it that repeats the dashed line above its header.
- The rest of a `data:` URL's file after a blank line, or after a stray closing quote or bracket. If
  none opened the URL, its later lines are shown unless they have only Base64.
- The rest of an unquoted `data:` URL that's wrapped in HTML or in a header field.
- A `data:` URL's file that isn't Base64, if its type reads as prose, as in
  `data:text/html; however, Ann`. So is any file whose type is wrapped twice, except beside a `;`.
- Base64 that comes after a row of `=`, if its lines are too short to be told from words.
- A file in an HTML part's own source, whose lines are run together. In a pasted message, that
  includes one before a later boundary line, and Base64 with no header that has a tag after it.
- In flowed text, a line of Base64 that `delsp=yes` joins straight on to a URL's own word, or that's
  wrapped from one of a pasted message's shown fields. It's read as part of that URL or field.

## What's proved
- **Links.** Nothing that the server sends has any of these, however the message was encoded:
  - a colon before `/` or `\`, between a letter and anything but white space, or between a digit and
    a letter
  - a dot just before a letter or `%`, or a dotted decimal IP address's run of dots and digits
  - an `@` just before a name, or `\\`

  Disabling links only adds brackets. These are the ASCII marks: turning `。` and other wide dots in
  a name into `.` is only tested.
- **Control codes.** Nothing that's sent has the UTF-8 for a control code other than a tab or a line
  feed, for a line or paragraph separator, or for a mark that overrides the direction of text.
- **Forged lines.** Whatever is put in a line, it stays one line, and begins with `=`, `!` or `|` only
  if it's a heading, a note or quoted text. In its own section, a part's text gives only quoted
  lines, and the notes on pasted files, pasted messages and misleading links. Until the message ends,
  every heading is a part's. The last line is then `== End ==`, unless there were too many parts.
- **Attachments.** If a part's header is read as attached, as unclear, or as anything but readable
  text, the part has no text in the report, and no pasted message is unwrapped from it. A forwarded
  message is unwrapped even if it's attached. **Pasted attachments are only partly covered:** their
  source is also in the text that they were pasted into, and taking it out of that is only tested.
- **Ordinary text.** Any other text part is shown unless it's too deep. Which of its lines are shown
  is only tested.
- **The outline.** Each part whose header has been read, pasted or not, gets exactly one line in it,
  in order, with its number, its depth and its type. A type of over 256 bytes is left out of the
  proof.
- **Depth.** A part's depth is one more than the number of parts that it's inside, counting any text
  that it was pasted into. If that's over 32, its body and its fields, such as From and Subject, are
  withheld, and the outline says that it's nested too deeply. Its type and file name are still given,
  and a pasted header is still quoted in its text.
- **Misleading links.** Every link that's found in an HTML part, or in a line of plain text that's
  shown, is checked. If a host that's found in its wording differs from the link's by more than
  `www.`, the part gets a note with both.
- **Hosts.** Each host that's found in an HTML part's markup is listed, unless the list is full. Two
  steps of that are proved: the host is added unless the list is flagged as full, and each host that's
  in the list at the end gets a line. It's only tested that hosts stay in the list, that it isn't
  flagged before 50,000, and that the report then says so.

It isn't proved that a report gets finished. If the server panics on a message, or runs out of time
or memory for it, the connection ends without `== End ==`. All the proofs take the claims of Stet's
own libraries as given.

## What's checked at run time
The proofs of the outline and of depth rely on three things about the mail library's reader. If one
were ever false, that connection would end without `== End ==`.
- A part's body comes after its header, and ends before the next header or the end of the input.
- Each reader splits only one multipart.
- No part deeper than 32 is split into others.

## What's only tested
- Finding each part's header and boundaries, which includes passing a nested part's bytes on to its
  own reader. Generated trees check this, on both sides of the depth limit, and malformed mail is
  compared with the mail library's whole-message parser.
- Telling from a header that a part is attached or unclear, and passing that on to the parts inside.
  Tests draw the parameters and the spacing before a file's name, in sent and pasted headers.
- That a file's lines don't get into its name or its shown fields when its header is malformed.
- Finding hosts and links, which include forms' buttons and the links that only Outlook reads, and
  working out what a link's wording looks like and where it leads. These go by rules of thumb, which
  NOTES.md lists. No page is laid out, so a link with no note may still be misleading. Tests draw
  hosts from many alphabets, the places where an IPv6 address stands, and a `mailto:`'s recipients.
- Finding files inside text that are pasted, uuencoded or in `data:` URLs, and where they end. These
  go by rules of thumb too. Tests draw their headers and types, their line ends and where they're
  wrapped, and ruled lines among them.
- Finding pasted messages and where their bodies end, the rule on their `charset`, and that their
  parts are reported as if attached. Tests draw trees and compare the two reports, and draw texts
  with files among the messages. A script runs the largest and deepest ones.
- Joining flowed lines, which is compared with a plain model, and that it shows no file. Tests wrap
  links and headers at every place, and draw texts with files whose lines end in spaces. The proofs
  about links apply to the lines once they're joined.
- That an honest link gets no note. It's proved only for the comparison of one pair of hosts.
- Decoding text, which includes guessing UTF-16's byte order, turning HTML into text, and that no
  ordinary line is left out or gets needless brackets.
- Which header fields are shown, the hosts in them and in text, and the outline's other marks.
- That the report is valid UTF-8, that its sections come once each, that all of it is sent, and that
  it's the same however the network splits the message.
