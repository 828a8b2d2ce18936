# Notes

## Open questions
- **What is an attachment?** SPEC.md doesn't say. Here it's anything but inline text that has no
  file name, so an attached .txt or .html file is withheld too. A message/rfc822 part is unwrapped
  even when it's attached, since that's how mail is forwarded. An .eml file that's sent under any
  other type is withheld.
- **Do the parts inside a part that's too deep belong in the outline?** Listing them would mean
  reading to any depth. Here the part that's too deep gets one marked line, which stands for all
  that it holds.
- **Is a subdomain a different host?** Here it is, apart from `www.`, because anyone can publish on
  a host such as sites.google.com. So honest newsletters get some notes too.

## Rules that must always hold
1. No attachment's contents ever reach the report.
2. Nothing in the report can be clicked, even if transfer encoding split a link across lines.
3. Every part appears exactly once in the outline.
4. A part that's nested too deeply is withheld, and marked.
5. A link whose wording names a different host is noted.
6. A message can't forge the report's own lines, or send control codes to whoever reads it.
7. The report is the same however the network splits the message.
