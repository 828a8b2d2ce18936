# Reviews

## 2027-01-07, at d827acc
I ran the built server on these, and found nothing but what's below:
- 3,000 generated scams, each attached, pasted, and pasted in flowed text with and without
  `delsp=yes`, comparing the reports.
- 600 more in 23 forms each, such as quoted, indented, cut short, pasted twice, pasted into one
  another and pasted into HTML. None showed an attachment.
- Charsets, digests, malformed headers, disguised links, both sides of the limits on depth and
  parts, crafted 4 MiB texts (the slowest took 3 s) and 600 MB parts.
- 16 clients at once that send 7 bytes at a time, a silent client, and a report sent back in.

Each input below is a body, with `\n` for that byte. Its header is `Content-Type: text/plain` unless
another is given. `U0VDUkVU` is Base64 for `SECRET`.

### Bugs, worst first
1. **A `data:` URL's file is shown if its type has a space, a quote or a `%` in it.**
   - Input: `<img src="data:image/png; base64,U0VDUkVU">`. The same happens with the types
     `text/html; charset=utf-8;base64`, `text/html;charset="utf-8";base64` and
     `application/pdf;name=my%20bill.pdf;base64`, and in an HTML part's text.
   - Right: `(embedded file withheld)`, as for `image/png;base64`. Browsers open all of these, and
     NOTES.md withholds the file in any `data:` URL that gives a type (rule 1).
   - Got: `| <img src="data[:]image/png; base64,U0VDUkVU">`, with no note or mark.
     `"data:text/csv; charset=utf-8,SECRET,http://secret.example"` is shown too, and its host listed.
2. **Prose with a line such as `begin 2027 safely` loses all the text after it.**
   - Input, with `format=flowed`:
     `We want you to \nbegin 2027 safely. Log in at \nwww.bank.example <https://evil.example/login>`
   - Right: one joined line, both hosts and the note on a misleading link, as it gets when it's sent
     on one line (rules 5 and 9). There's no file here, and the sender didn't choose where it wraps.
   - Got: the first two lines, `! Withheld (pasted file or encoded data): 1 line`, no note on the
     link and no hosts. Text that isn't flowed is cut in the same way. So is a pasted HTML page with
     such a line in its source, whose later links then get no note and aren't listed.
3. **A file after a pasted quoted-printable text can be shown.**
   - Input: `From: x@spam.example\nContent-Type: text/plain\nContent-Transfer-Encoding:
     quoted-printable\n\nHi\n\n`, on one line, and then either of these:
     - `It opens data:application/pdf;name=ad.pdf;base64,U0VDUkVU`
     - `U0VDUkVU` nine times on one line, then `\nU0VDUkVUU0U=\nThanks, Ann`
   - Right: the file is withheld, as it is without the pasted encoding field. Rule 1 covers a file
     after a pasted message, and README.md gives no such limit.
   - Got: `| It opens data[:]application/pdf;name[.]pdf;base64,U0VDUkVU` for the first. The
     second shows the file's last line, as `| U0VDUkVUU0UThanks, Ann`.
4. **A pasted scam isn't unwrapped if flowed text wraps a field just before `--`.**
   - Input, with `format=flowed`: `From: x@spam.example\nSubject: Your account is locked \n-- act
     now\nContent-Type: text/html\nContent-Transfer-Encoding: base64\n\n`, on one line, and then
     `PGEgaHJlZj0iaHR0cDovL2V2aWwuZXhhbXBsZSI+YmFuay5leGFtcGxlPC9hPg==`
   - Right: the Subject is joined, and the page is unwrapped with its misleading link noted, as it
     is when the Subject is on one line. The ticket finds pasted messages in the joined text. NOTES.md
     keeps a dashed line apart so that no file is shown, but this join would show none.
   - Got: `| -- act now` on its own line and the body withheld. There's no part 2, no note on the
     link, and `evil[.]example` isn't listed.
5. **The list of hosts can miss one, or have a false one.**
   - Input: `请访问http://a.example/，或者www.b.example。` in UTF-8. Right: both hosts, since Chinese
     puts no space after a comma. Got: only `a[.]example`.
   - Input, as `text/html`: `<a href="http://ev&shy;il.example/">x</a>`. Right: only
     `evil[.]example`, which is what a browser looks up. Got: that and `ev`. A line break inside the
     host does the same.

### For the owner to decide
I saw each of these. Most are limits that README.md or NOTES.md gives, and some you've let stand.
- **A wrong size and hash.** A pasted message whose 4,500,000-byte PDF runs past the 4 MiB limit
  gets `3,104,776 bytes` and the SHA-256 of that much. The text around it is marked `[cut short]`,
  but the file's own lines aren't, so staff could look up a hash that isn't the file's.
- **A complainer's words can vanish with no mark.** After a pasted HTML body that's cut off inside
  its style sheet, as in `<p>Hi</p><style>p{\n[snip]\n\nI paid them $900. Ann`, only `Hi` is shown.
  Text outside a multipart's boundaries is dropped with no mark too.
- **Files that are still shown:**
  - first lines that look like fields: `Content-Type: text/csv\nuser: SECRET\npass: SECRET`
  - what follows a repeated dashed line: `--b\nContent-Type: text/csv\n\na\n--b\nSECRET`
  - a `data:` URL's rest after a blank line, or when it's unquoted and wrapped in HTML, and one with
    no type, as in `data:;base64,U0VDUkVU`
  - all of a Base64 file in an HTML part's source, or between a pasted page and a later tag
  - a line of Base64 that `delsp=yes` joins on to a URL
- **Misleading links with no note:** `[www.bank.example](https://evil.example)`, a `<URL>` on the
  line after its wording, a second `mailto:` recipient, and the wordings `Login.Online` and
  `www.銀行.com`. A name in Chinese or Korean letters isn't listed either, unless it has a scheme.
- **Source behind `>` marks isn't decoded.** `> <a href=3D"http://ev=\n> il.example">` lists `ev` and
  `il[.]example`, and not the real host.
- **A pasted `Content-Type: application/json`,** as in the header of a web server's answer, withholds
  the rest of the complaint, with its hosts. It's marked.
- **No brackets** are put in `0xC0.0x00.0x02.0x01` or `www。銀行。com`, which a browser would open if
  they were copied into it.
