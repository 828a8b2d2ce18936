# Reviews

## 2027-01-07, at d827acc
I ran the built server on these, and found nothing but what's below:
- 3,000 generated scams, each attached, pasted, and pasted in flowed text with and without
  `delsp=yes`, comparing the reports.
- 600 more in 23 forms each, such as quoted, indented, cut short, pasted twice, pasted into one
  another and pasted into HTML. None showed an attachment.
- Charsets, digests, malformed headers, disguised links, both sides of the limits on depth and
  parts, crafted 4 MiB texts (the slowest took 3 s) and 600 MB parts.
- 16 clients at once that send 7 bytes at a time, a silent client, and a report sent back in.

Each input below is a body, with `\n` for that byte. Its header is `Content-Type: text/plain` unless
another is given. `U0VDUkVU` is Base64 for `SECRET`.

### Bugs, worst first
1. **A `data:` URL's file is shown if its type has a space, a quote or a `%` in it.**
   - Input: `<img src="data:image/png; base64,U0VDUkVU">`. The same happens with the types
     `text/html; charset=utf-8;base64`, `text/html;charset="utf-8";base64` and
     `application/pdf;name=my%20bill.pdf;base64`, and in an HTML part's text.
   - Right: `(embedded file withheld)`, as for `image/png;base64`. Browsers open all of these, and
     NOTES.md withholds the file in any `data:` URL that gives a type (rule 1).
   - Got: `| <img src="data[:]image/png; base64,U0VDUkVU">`, with no note or mark.
     `"data:text/csv; charset=utf-8,SECRET,http://secret.example"` is shown too, and its host listed.
2. **Prose with a line such as `begin 2027 safely` loses all the text after it.**
   - Input, with `format=flowed`:
     `We want you to \nbegin 2027 safely. Log in at \nwww.bank.example <https://evil.example/login>`
   - Right: one joined line, both hosts and the note on a misleading link, as it gets when it's sent
     on one line (rules 5 and 9). There's no file here, and the sender didn't choose where it wraps.
   - Got: the first two lines, `! Withheld (pasted file or encoded data): 1 line`, no note on the
     link and no hosts. Text that isn't flowed is cut in the same way. So is a pasted HTML page with
     such a line in its source, whose later links then get no note and aren't listed.
3. **A file after a pasted quoted-printable text can be shown.**
   - Input: `From: x@spam.example\nContent-Type: text/plain\nContent-Transfer-Encoding:
     quoted-printable\n\nHi\n\n`, on one line, and then either of these:
     - `It opens data:application/pdf;name=ad.pdf;base64,U0VDUkVU`
     - `U0VDUkVU` nine times on one line, then `\nU0VDUkVUU0U=\nThanks, Ann`
   - Right: the file is withheld, as it is without the pasted encoding field. Rule 1 covers a file
     after a pasted message, and README.md gives no such limit.
   - Got: `| It opens data[:]application/pdf;name[.]pdf;base64,U0VDUkVU` for the first. The
     second shows the file's last line, as `| U0VDUkVUU0UThanks, Ann`.
4. **A pasted scam isn't unwrapped if flowed text wraps a field just before `--`.**
   - Input, with `format=flowed`: `From: x@spam.example\nSubject: Your account is locked \n-- act
     now\nContent-Type: text/html\nContent-Transfer-Encoding: base64\n\n`, on one line, and then
     `PGEgaHJlZj0iaHR0cDovL2V2aWwuZXhhbXBsZSI+YmFuay5leGFtcGxlPC9hPg==`
   - Right: the Subject is joined, and the page is unwrapped with its misleading link noted, as it
     is when the Subject is on one line. The ticket finds pasted messages in the joined text. NOTES.md
     keeps a dashed line apart so that no file is shown, but this join would show none.
   - Got: `| -- act now` on its own line and the body withheld. There's no part 2, no note on the
     link, and `evil[.]example` isn't listed.
5. **The list of hosts can miss one, or have a false one.**
   - Input: `请访问http://a.example/，或者www.b.example。` in UTF-8. Right: both hosts, since Chinese
     puts no space after a comma. Got: only `a[.]example`.
   - Input, as `text/html`: `<a href="http://ev&shy;il.example/">x</a>`. Right: only
     `evil[.]example`, which is what a browser looks up. Got: that and `ev`. A line break inside the
     host does the same.

### For the owner to decide
I saw each of these. Most are limits that README.md or NOTES.md gives, and some you've let stand.
- **A wrong size and hash.** A pasted message whose 4,500,000-byte PDF runs past the 4 MiB limit
  gets `3,104,776 bytes` and the SHA-256 of that much. The text around it is marked `[cut short]`,
  but the file's own lines aren't, so staff could look up a hash that isn't the file's.
- **A complainer's words can vanish with no mark.** After a pasted HTML body that's cut off inside
  its style sheet, as in `<p>Hi</p><style>p{\n[snip]\n\nI paid them $900. Ann`, only `Hi` is shown.
  Text outside a multipart's boundaries is dropped with no mark too.
- **Files that are still shown:**
  - first lines that look like fields: `Content-Type: text/csv\nuser: SECRET\npass: SECRET`
  - what follows a repeated dashed line: `--b\nContent-Type: text/csv\n\na\n--b\nSECRET`
  - a `data:` URL's rest after a blank line, or when it's unquoted and wrapped in HTML, and one with
    no type, as in `data:;base64,U0VDUkVU`
  - all of a Base64 file in an HTML part's source, or between a pasted page and a later tag
  - a line of Base64 that `delsp=yes` joins on to a URL
- **Misleading links with no note:** `[www.bank.example](https://evil.example)`, a `<URL>` on the
  line after its wording, a second `mailto:` recipient, and the wordings `Login.Online` and
  `www.銀行.com`. A name in Chinese or Korean letters isn't listed either, unless it has a scheme.
- **Source behind `>` marks isn't decoded.** `> <a href=3D"http://ev=\n> il.example">` lists `ev` and
  `il[.]example`, and not the real host.
- **A pasted `Content-Type: application/json`,** as in the header of a web server's answer, withholds
  the rest of the complaint, with its hosts. It's marked.
- **No brackets** are put in `0xC0.0x00.0x02.0x01` or `www。銀行。com`, which a browser would open if
  they were copied into it.

## 2027-01-07, second review, at 899773e
The first review was mostly of pasted and flowed text, so I looked elsewhere. I ran the built server
on these, and found nothing but what's below:
- 1,500 generated trees, comparing their outlines, hashes, file names, subjects and text with
  Python's `email` package. All agreed.
- About 250 inputs by hand: ways to write a host or a link, malformed headers, charsets, damaged
  encodings, and ordinary text that looks like a file.
- About 60 crafted inputs for time, such as 4 MiB pages and style sheets, and 1 MiB headers.
- 250 clients at once, of which 50 reset their connections, 62 MiB sent before reading, slow senders,
  and one message whose parts took over 11 minutes to come.

Inputs are written as in the first review, and are in UTF-8.

### Bugs, worst first
1. **A named text file is shown if no `;` comes between its `charset` and its `name`.**
   - Input: `SECRET`, with the header `Content-Type: text/plain; charset=us-ascii\n name="pw.txt"`.
     The same happens with `text/html; charset="utf-8" name="bill.html"`, and with
     `Content-Disposition: inline; size=3 filename=x.txt`.
   - Right: withheld. NOTES.md withholds text that has a file name, and a part whose Content-Type is
     malformed (rule 1). `text/plain name=x.txt` is withheld, and so is the first input when it's
     pasted into a text.
   - Got: `| SECRET`, with no name and no mark. The hosts in the file are listed too.
2. **A URL in plain text can be listed under the bank that it imitates, and not under its own host.**
   - Input: `https://account.bank.exampleんlogin.evil.example/`, where `ん` is there to pass for a
     slash. `∕` (U+2215) does the same.
   - Right: `account[.]bank[.]xn--examplelogin-nv4k[.]evil[.]example`, as it's listed for an `href`.
     NOTES.md lists hosts as a browser would look them up.
   - Got: only `account[.]bank[.]example`, so staff would block or report the wrong party.
   - Other names are cut too. `http://www.evil.中国/` lists `www[.]evil`, `http://i❤.ws/x` lists `i`,
     and `http://ⓔⓥⓘⓛ.com/x` lists nothing. The honest link
     `<a href="http://www.shop.中国/">http://www.shop.中国/</a>` is noted as misleading.
3. **A rule of equals signs is taken for a file, and the evidence under it is withheld.**
   - Input: `Send the bitcoin to:\n`, 60 `=`, `\n1BoatSLRHtKNngkdXEeobR76b53LETtpyT\n`, 60 `=` and
     `\nYou have 48 hours.`
   - Right: all five lines. A row of `=` isn't Base64, and ordinary mail often has one. With 70 of
     them, the row and the line under it are shown.
   - Got: `! Withheld (pasted file or encoded data): 3 lines` in place of the rules and the wallet,
     and the mark `[pasted data withheld]`. A width of 72 does the same, and also takes a heading
     such as `Evidence` or a number such as `+15550100`. It happens in HTML too.
4. **A page that's within the limits can get no report at all.**
   - Input, as `text/html; charset=windows-1252`: `<form action=http://e.example><button><v:rect
     href=http://e.example><a href=http://e.example><span hidden>x</span><span
     style="opacity:0">y</span><!--[if mso]>z<![endif]-->`, on one line, and then the five bytes
     `://\xe9%` 830,000 times.
   - Right: a report. NOTES.md gives such a text about eight seconds, and README.md's limits don't
     refuse it.
   - Got: the connection was reset after 10 s with nothing sent, in three runs of three. The log says
     that the task used up its processor time. Without the first three tags it takes 6 to 8 s, where
     NOTES.md gives about two.
5. **The list misses the very host that a complaint is about, in two common forms.**
   - Input: `Phishing at hxxps[://]evil[.]example/login`. Right: `evil[.]example`, as for
     `hxxps://evil[.]example/login` or the bare name. Got: no hosts.
   - Input, as a header field: `Received: from a.example ([2001:db8::1]:52314 helo=a.example)`, as
     Exim writes it. Right: the address is listed, as `[192.0.2.1]:52314` is. Got: only
     `a[.]example`, the name that the sender gave. In text, `client-ip=2001:db8::1;` and
     `unknown[2001:db8::1]` are missed too.
6. **A misleading link gets no note (rule 5).**
   - Input: `www.bank.example <https://evil.example/>`, with U+200B just after the `<`, or between
     two spaces before it. Right: the note, since invisible characters are dropped. Got: the line
     `| www[.]bank[.]example <https[:]//evil[.]example/>`, and no note.
   - Input, as `text/html`: `<template><base href="http://bank.example"></template><base
     href="http://evil.example"><a href=x>bank.example</a>`. Right: the note, since a browser ignores
     a `<base>` in a template. Got: none. `<svg>` in place of `<template>` does the same.
7. **An honest link is noted as misleading.**
   - Input: `ann.lee+isp@customer.example<mailto:ann.lee+isp@customer.example>`. Right: no note and
     one host. NOTES.md says that a mailbox's name never counts. Got: `! Misleading link: names
     ann[.]lee, but leads to customer[.]example`. `ann[.]lee` is listed as a host, from a From field
     too.
   - Input, as `text/html`: `<table><tr><td><a href="http://a.example">a.example</td><td>Visit
     b.example</td></table>`. Right: no note, since the link ends with its cell. Got: a note that it
     names `b[.]example`, and its target is written after the second cell.
8. **A date in Portuguese or Italian is taken for a `data:` URL.**
   - Input: `(Data:07/01/2027, pague em http://evil.example/login)`
   - Right: the line and its host. `07/01/2027` isn't a type, and there's no file.
   - Got: `| (Data[:]07/01/2027,(embedded file withheld))`, and no hosts.

### For the owner to decide
I saw each of these, and the first review doesn't list them.
- **A slow client that reads only at the end gets nothing.** 10 MB of text parts, sent steadily as
  `examples/send.py` would over a slow line, was reset after 82 s. That's the server library's limit
  on a client that doesn't read, but README.md says that only one with over 64 MiB has to read.
- **Addresses in angle brackets vanish after a pasted HTML header,** with no mark. After
  `From: x@spam.example\nContent-Type: text/html\n\n<p>Pay</p>\n\n`, the complainer's
  `The link went to <https://evil.example/login>.` becomes `The link went to .`, and the host isn't
  listed. The same happens to someone who pastes the header and then the text as they saw it.
- **A file that's pasted into an HTML part is withheld, but its links aren't.** If the mail program
  has made `<a>` links of its URLs, their hosts are listed, and their wordings can appear in notes.
- **Files that are still shown:** yEnc, BinHex, a uuencoded one that opens with `begin 100644 a.txt`
  or `begin 0 a.txt`, and the short last line of Base64 that has blank lines between its lines.
- **Misleading links with no note:** a name that's split over two links to one place, as in
  `<a href=…>paypal</a><a href=…>.com</a>`, the wordings `Amazon.de-Konto` and
  `paypal.com<sup>1</sup>`, a `<label>` for a submit button, and a target that the complainer has
  disabled, as in `www.bank.example <hxxps://evil[.]example/login>`.
- **Redirects whose targets aren't listed:** `?u=www.evil.example`, `/amp/s/evil.example/x`, and
  `?u=https-3A__evil.example_x`.
- **Outlook's `[cid:image001.png@01D9A1B2.C3D4E5F0]` is listed as a host,** and gets a note on a
  misleading link when a `<URL>` follows it.
- **Text in UTF-32 isn't decoded.** It's shown garbled, with no hosts, notes or mark.
- **A file's name can be hidden.** `bill.exe` with 50 of U+200B on each side is given as `…`.
