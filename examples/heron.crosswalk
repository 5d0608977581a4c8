# One publisher's record, and three made-up stores.

record Heron Press
  isbn
  title
    main
    subtitle
  series
    name
    number
  contributors[]
    first name
    last name
    role
  description
  subjects[]
  language
  published
  edition
    format
    pages
    dimensions
      width
      height
      spine
      weight
  prices[]
    amount
    currency
  cover
    image
    alt text

store Pageturn Books
  ISBN!
  Title!
  Series
    Name
    Volume
  Author!
  Blurb
  Category!
  Age range!
  Release!
    Year!
    Month
    Day
  Binding!
  Size
    width
    height
    spine
    weight
  Price!
  Condition!
  Cover
    image!
    alt text
mappings
  copy isbn -> ISBN
  join(": ") title.main, title.subtitle -> Title
  copy series.name -> Series.Name
  copy series.number -> Series.Volume
  join(" ") contributors.first name, contributors.last name -> Author
  copy description -> Blurb
  lookup("shelf codes") subjects -> Category
  split("-") published -> Release.Year, Release.Month, Release.Day
  lookup("bindings") edition.format -> Binding
  copy edition.dimensions -> Size
  copy prices.amount -> Price
  constant("New") -> Condition
  copy cover -> Cover

store Inkwell Digital
  product
    id!
    vendor!
    title
      main!
      subtitle
    creators[]!
      display name!
      relator code
    synopsis!
    keywords[]
    language!
    on sale!
  offers[]!
    amount!
    currency!
  artwork
    image!
    alt text!
mappings
  copy isbn -> product.id
  constant("HERON") -> product.vendor
  copy title -> product.title
  join(", ") contributors.last name, contributors.first name -> product.creators.display name
  lookup("MARC relators") contributors.role -> product.creators.relator code
  copy description -> product.synopsis
  copy subjects -> product.keywords
  copy series.name -> product.keywords
  lookup("ISO 639") language -> product.language
  copy published -> product.on sale
  copy prices -> offers
  copy cover -> artwork

store Corner Shelf Wholesale
  SKU!
  Listing
    Heading!
    Byline!
    Notes
  Year
  "No. of pages"
  Carton
    Shipping class!
    Units per carton!
  Trade price
    amount!
    currency!
mappings
  constant("HP") -> $prefix
  join("-") $prefix, isbn -> SKU
  copy title.main -> Listing.Heading
  join(" ") contributors.first name, contributors.last name -> $names
  join(" & ") $names -> Listing.Byline
  copy title.subtitle -> Listing.Notes
  copy description -> Listing.Notes
  split("-") published -> Year
  copy edition.pages -> "No. of pages"
  lookup("size bands") edition.dimensions.width, edition.dimensions.height -> $size
  lookup("carrier rates") $size, edition.dimensions.weight -> Carton.Shipping class
  copy prices -> Trade price
