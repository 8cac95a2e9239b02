From 17@xxx Mon Mar 02 09:00:00 +0000 2015
X-Gmail-Labels: Inbox,Opened,Starred
From: ann@example.com
Subject: Lunch
Message-ID: <lunch@example.com>

Noon at the usual place?

From 18@xxx Fri May 03 10:30:00 +0000 2024
X-Gmail-Labels: Inbox,Opened,Tax 2024
From: bob@example.com
Subject: Receipt
Message-ID: <receipt@example.com>

Paid in full.

