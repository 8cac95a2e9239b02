From ann@example.com Mon Mar  2 09:00:00 2015
From: ann@example.com
Subject: Lunch
Message-ID: <lunch@example.com>
Status: RO
X-Status: D

Noon at the usual place?

From me@example.com Tue Mar  3 18:30:00 2015
From: me@example.com
Subject: Shopping

Milk and eggs

