test "a customer's rows end at the next name, however it's quoted" {
  (rows, rest) = each(
    ("a,p,1,1\n\"a\",q,1,1\r\n\r\n\na,r,1,1\n", "ab,p,1,1\n"),
    ("\"a,\n1\",p,1,1\n\"a,\n1\",\"q\n\",1,1\n", "\"a,\n2\",p,1,1\n"),
    ("a,p,1,1\n", "\"\"\"a\"\"\",p"),
    ("ab,p,1,1\na", ""),
    ("a,p,1,1\n".repeat(32), "a,p,1,1\n"),
  )

  expect end_of_customer("{rows}{rest}") == rows.size
}
