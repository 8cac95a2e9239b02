// What the report says of each dropped copy, and when it calls a body different.
import server/scenarios { CommandResult, read_file, run_command, write_file }
import /src/main { with_files }
import ./helpers { entry, expect_report, separator, with_mailboxes }

test "the report names each dropped copy and its survivor" with scenarios {
  one = entry("Message-ID: <1\u{1b}[2J>\n", "x\n")
  with_mailboxes(one + one + entry("", "hi\n"), entry("", "hi \n") + one, () => {
    expect run_command("-o out a b") == CommandResult {
      stdout: "a #2 merged into a #1 (output #1): same Message-ID <1\u{fffd}[2J>\n"
        + "b #1 merged into a #3 (output #2): same body\n"
        + "b #2 merged into a #1 (output #1): same Message-ID <1\u{fffd}[2J>\n"
        + "5 read, 2 written, 3 dropped\n",
    }
  })
}

test "a copy that another message has run into is reported as different" with scenarios {
  expect_report(
    entry("Message-ID: <1@x>\n", "hello world\n"),
    "{separator}Message-ID: <1@x>\n\nhello wo" + entry("Message-ID: <2@x>\n", "only here\n"),
    "b #1 merged into a #1 (output #1): same Message-ID <1@x>, different body\n"
      + "2 read, 1 written, 1 dropped (1 with a different body)\n",
  )
}

test "each whole copy after one that was cut off is reported as different" with scenarios {
  cut = entry("Message-ID: <1@x>\n", "hello wo\n")
  whole = entry("Message-ID: <1@x>\n", "hello world\n")
  expect_report(
    cut + entry("Subject: n\n", "note\n"),
    whole + whole + entry("Subject: other\n", "note\n") + cut,
    "b #1 merged into a #1 (output #1): same Message-ID <1@x>, different body\n"
      + "b #2 merged into a #1 (output #1): same Message-ID <1@x>, different body\n"
      + "b #3 merged into a #2 (output #2): same body\n"
      + "b #4 merged into a #1 (output #1): same Message-ID <1@x>\n"
      + "6 read, 2 written, 4 dropped (2 with a different body)\n",
  )
}

test "wherever a file was cut and joined, what follows is written or warned of" with scenarios {
  one = entry("Message-ID: <1>\nSubject: a\n", "hello\n")
  cut = one[..each(0..=one.size)]
  next = entry(each("", "Message-ID: <1>\n", "Message-ID: <2>\n"), "only here\n")
  with_mailboxes(one, "{one}{cut}{next}", () => {
    report = run_command("-o out a b").stdout
    last_dropped = report.lines().last_items(2)[0]
    merged = read_file("out") else panic("it was saved")
    expect merged.contains("only here") or last_dropped.ends_with(", different body")
  })
}

test "another subject or encoding doesn't make a body different" with scenarios {
  expect_report(
    entry("Message-ID: <1@x>\nSubject: hi\n", "hello\nworld\n"),
    entry(
      "Message-ID: <1@x>\nSubject: [list] hi\nContent-Transfer-Encoding: base64\n",
      "aGVsbG8gIA0Kd29ybGQNCg==\n",
    ),
    "b #1 merged into a #1 (output #1): same Message-ID <1@x>\n2 read, 1 written, 1 dropped\n",
  )
}

test "quoted-printable lines that end in =0D match in either kind of mailbox" with scenarios {
  spaced = entry("Subject: s\n", "Dear Ann,\n\nTotal: 5\n")
  lf = entry("Content-Transfer-Encoding: quoted-printable\n", "Dear Ann,=0D\nTotal: 5=0D\n")
  crlf = lf.replace("\n", "\r\n")
  plain = entry("Subject: s\n", "Dear Ann,\nTotal: 5\n")
  with_files([("spaced", spaced), ("lf", lf), ("crlf", crlf), ("plain", plain)], () => {
    expect run_command("-o out spaced lf crlf plain") == CommandResult {
      stdout: "crlf #1 merged into lf #1 (output #2): same body\n"
        + "plain #1 merged into lf #1 (output #2): same body\n"
        + "4 read, 2 written, 2 dropped\n",
    }

    expect run_command("-o again crlf lf").exit_code == 0
    expect read_file("again")?.ends_with("\r\n\r\nDear Ann,=0D\r\nTotal: 5=0D\r\n\n") == true
  })

  with_id = lf.replace("Content", "Message-ID: <1@x>\nContent")
  expect_report(
    with_id,
    with_id.replace("\n", "\r\n"),
    "b #1 merged into a #1 (output #1): same Message-ID <1@x>\n2 read, 1 written, 1 dropped\n",
  )
}

test "a file's name can't put control characters in the report" with scenarios {
  with_files([("a\u{1b}", entry("", "x\n").repeat(2))], () => {
    expect run_command("-o out a\u{1b}").stdout
      == "a\u{fffd} #2 merged into a\u{fffd} #1 (output #1): same body\n"
        + "2 read, 1 written, 1 dropped\n"
  })
}

test "a multipart matches in any encoding, but not with another attachment or more text"
    with scenarios {
  (header, attached) =
    ("Content-Type: multipart/mixed; boundary=b\n", "Content-Type: message/rfc822\n")
  base64 = "Content-Transfer-Encoding: base64\n"
  plain = "--b\n\nDear Ann\n--b\n{attached}\nSubject: fwd\n\nhello\n--b--\n"
  encoded = "--b\n{base64}\nRGVhciBBbm4=\n"
    + "--b\n{attached}{base64}\nU3ViamVjdDogZndkCgpoZWxsbw==\n--b--\n"
  expect_report(
    entry(header, plain),
    entry(header, encoded)
      + entry(header, plain.replace("fwd", "other"))
      + entry(header, "{plain}P.S.\n"),
    "b #1 merged into a #1 (output #1): same body\n4 read, 3 written, 1 dropped\n",
  )
}

test "binary content only matches exactly, and unpadded Base64 isn't decoded" with scenarios {
  binary = entry("Content-Transfer-Encoding: quoted-printable\n", "=00=0D\nz\n")
  in_base64 = ["AA0Kego=", "AAp6Cg==", "aGk", "aGk="].map(body => {
    entry("Content-Transfer-Encoding: base64\n", "{body}\n")
  })

  with_mailboxes(binary + entry("Subject: s\n", "hi\n"), binary.replace("\n", "\r\n"), () => {
    write_file("c", in_base64.join(""))
    expect run_command("-o out a b c") == CommandResult {
      stdout: "c #1 merged into a #1 (output #1): same body\n"
        + "c #4 merged into a #2 (output #2): same body\n"
        + "7 read, 5 written, 2 dropped\n",
    }
  })
}
