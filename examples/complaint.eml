From: Ann Lee <ann@customer.example>
Subject: Fwd: Your account is locked
Content-Type: multipart/mixed; boundary=outer

--outer

Is this real?
--outer
Content-Type: message/rfc822

From: Bank <help@evil.example>
Subject: Your account is locked
Content-Type: multipart/mixed; boundary=inner

--inner
Content-Type: text/html
Content-Transfer-Encoding: quoted-printable

<p>Pay $12.50 at <a href=3D"https://ev=
il.example/login">www.bank.example</a></p>
--inner
Content-Type: application/pdf; name=bill.pdf
Content-Transfer-Encoding: base64

JVBERi0xLjQK
--inner--
--outer--
