test "routines of different lengths are listed side by side" {
  expect listing(Program.starter().with_card(:call(:a), Place { routine: :b, line: 1 })) == """
      A(n):             B(n):             C(n):
      A1  shrink 1      B1  shrink 1      C1  shrink 1
      A2  call B        B2  call A        C2  score
      A3  .             B3  call C        C3  .
                        B4  .
    """
}
