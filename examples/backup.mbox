From me@example.com Tue Mar  3 18:30:00 2015
From: me@example.com
Subject: Shopping
Content-Transfer-Encoding: base64
X-Keywords: home

TWlsayBhbmQgZWdncw0K

From bob@example.com Wed Mar  4 08:15:00 2015
From: bob@example.com
Subject: Minutes
Message-ID: <minutes@example.com>

Nothing was decided.

From ann@example.com Mon Mar  2 09:00:00 2015
From: ann@example.com
Subject: Lunch
Message-ID: <lunch@example.com>
X-Status: A

Noon at the usual place?

