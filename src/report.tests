import ./helpers { book_of }

test "each uncovered meal comes with its reasons" {
  day = book_of("""
    plain fish, rice, leek, oil
    ingredient anchovy contains fish
    ingredient sauce contains anchovy
    ingredient cube contains flavouring
    recipe drop makes 1
      1 oil
    recipe soup makes 4
    recipe stew makes 1
      1 sauce or 1 cube or 1 leek
    diner Ada excludes fish
    pantry
      1000000 oil
    orders
      Ada: stew or rice
      Ada: soup
      Ada: 1000000 drop
    """)
  expect write(plan.make(day)) == """
    Covered 0 of 3 meals.

    NOT COVERED
      Ada: stew or rice
        excluded: fish, in anchovy, in sauce
        no recorded contents: flavouring, in cube
        not enough: leek, rice
      Ada: soup
        no recorded contents: soup
      Ada: drop
        not every way was tried: a higher --effort may find one

    NO RECORDED CONTENTS, so used in no meal
      flavouring
      soup

    """
}
