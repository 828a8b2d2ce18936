# inertmail

A TCP server that makes forwarded scam mail safe to read. It unwraps nested messages as they stream
through, disables links, replaces attachments with descriptions, and notes links whose wording names
a different host. It stores nothing, and connects to nothing.

## Running it

    stet build
    tmp/main --listen 127.0.0.1:2526

A client connects, sends one raw message, and closes its sending side, as `nc -N` does. It reads the
report until the server closes the connection. There's no sign-in or TLS, so listen on a private
address.

    python3 examples/send.py 127.0.0.1 2526 < examples/complaint.eml

```
== Part 1: multipart/mixed ==
From: Ann Lee <ann[@]customer[.]example>
Subject: Fwd: Your account is locked

== Part 2: text/plain ==
| Is this real?

== Part 4: multipart/mixed ==
From: Bank <help[@]evil[.]example>
Subject: Your account is locked

== Part 5: text/html ==
| Pay $12.50 at www[.]bank[.]example <https[:]//evil[.]example/login>
! Misleading link: names www[.]bank[.]example, but leads to evil[.]example

== Part 6: application/pdf ==
! Withheld (attachment): 9 bytes, SHA-256 e5c62df5dab5c87b6a015ef3d43597074d1eec433b15f51aec63b8582d0e4ab4
! File name: bill[.]pdf

== Outline ==
1 multipart/mixed
  2 text/plain, 13 bytes
  3 message/rfc822
    4 multipart/mixed
      5 text/html, 78 bytes [misleading links]
      6 application/pdf "bill[.]pdf", 9 bytes [withheld: attachment]

== Hosts ==
customer[.]example
evil[.]example
www[.]bank[.]example

== End ==
```

The report is UTF-8, and has to be shown as plain text, not as HTML or Markdown. Each part is sent as
soon as it has arrived. Lines that begin with `|` are the message's text, and those with `!` are the
server's notes. **A report is complete only if its last line is `== End ==`.**

| Limit | Past it |
|-|-|
| 32 levels of nesting. A forward usually takes two | The part is withheld and marked |
| 4 MiB of text in one part | The rest of that part is left out, and it's marked |
| 1 MiB for one header | The part is withheld and marked |
| 50,000 parts | The report ends with `== Stopped: more than 50000 parts ==` |
| 50,000 hosts | The list says that it's incomplete |
| 60 s of silence, or 10 minutes with nothing to report | The connection is closed |

A message or an attachment can be any size. But to send more than 64 MiB, a client should read the
report while it sends.

## What's proved
- **Links.** Nothing that the server sends has `://`, a dot just before a letter, a colon between a
  letter and anything but a space, an `@` just before a name, `\\`, or an IP address's run of dots
  and digits. That holds however the message was encoded. Disabling links only adds brackets.
- **Attachments.** Once a part's header has been read as attached, as unclear, or as anything but a
  readable type of text, its body isn't kept, and it never reaches the code that writes the report
  as text. A forwarded message isn't an attachment in this sense. Other text does reach that code,
  unless it's too deep.
- **Depth.** A part whose depth is over 32 is passed on as withheld, with that reason, and with none
  of its message's header fields.
- **Misleading links.** Given a named host and a link's host, the pair is recorded if they differ by
  more than `www.`, and only then.

## What's only tested
- Reading headers and boundaries, which includes telling that a part is attached and how deep it is.
- That every part is in the outline exactly once. Generated trees check this, and malformed mail is
  compared with the mail library's whole-message parser.
- Finding hosts and links, and finding files that were pasted or uuencoded inside text. These go by
  rules of thumb, which NOTES.md lists.
- The report's wording, that a message can't forge its lines or pass control codes, and that it's
  the same however the network splits the message.

That no part deeper than 32 is split into others is checked at run time.
