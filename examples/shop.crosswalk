record Heron Press
  isbn
  authors[]
  blurb
  size
    width
    height

store Corner Shop
  ISBN!
  Author
  Price!
  Size
    width
    height
mappings
  copy isbn -> ISBN
  copy authors -> Author
  copy size -> Size
