// Slots of one entry that are filled from separate lists.
import server/scenarios
import ../main { bands, check_report, saved_picture, with_report }

test "slots of one entry that come from separate lists are flagged" with scenarios {
  file = """
    record Press
      title
      editions[]
        isbn
        format
      authors[]
        name
      prices[]
        amount
    store Feed
      Product[]!
        Title!
        ISBN!
        Format
        Author!
        Price!
    mappings
      copy prices.amount -> Product.Price
      copy authors.name -> Product.Author
      copy title -> Product.Title
      copy editions.isbn -> Product.ISBN
      copy editions.format -> Product.Format

    """
  report = """
    Feed: 4 fields flagged, 0 not sent
      Product.ISBN: shares an entry with Product.Author, from another list
      Product.Format: shares an entry with Product.Author, from another list
      Product.Author: shares an entry with Product.ISBN, from another list
      Product.Price: shares an entry with Product.ISBN, from another list

    """
  with_report(file, report, () => {
    expect saved_picture("feed").count(">shares an entry with Product.") == 4
  })
}

test "parallel lists are flagged and don't fold, and operations don't hide a list" with scenarios {
  file = """
    record Press
      price
        amount[]
        currency[]
      authors[]
        first
        last
    store Parallel
      offers[]
        amount
        currency
    mappings
      copy price -> offers
    store Chained
      Item[]
        Credit
          Byline
        Price
        Label
    mappings
      join(" ") authors.first, authors.last -> $name
      lookup("house style") $name -> Item.Credit.Byline
      copy price.amount -> Item.Price
      join(" at ") $name, price.amount -> Item.Label

    """
  report = """
    Parallel: 2 fields flagged, 2 not sent
      offers.amount: shares an entry with offers.currency, from another list
      offers.currency: shares an entry with offers.amount, from another list
    Chained: 2 fields flagged, 1 not sent
      Item.Credit.Byline: shares an entry with Item.Price, from another list
      Item.Price: shares an entry with Item.Credit.Byline, from another list

    """
  with_report(file, report, () => { expect bands("parallel") == 0 })
}

test "one list, or two that meet only in one slot, can fill an entry" with scenarios {
  file = """
    record Press
      imprint
      editions[]
        isbn
      authors[]
        name
      editors[]
        name
        role
      subjects[]
    store Feed
      Product[]
        ISBN!
        Imprint
        Condition
        Subjects[]
        Creators[]
          Name!
          Role
    mappings
      copy editions.isbn -> Product.ISBN
      copy imprint -> Product.Imprint
      constant("New") -> Product.Condition
      copy subjects -> Product.Subjects
      copy authors.name -> Product.Creators.Name
      copy editors.name -> Product.Creators.Name
      copy editors.role -> Product.Creators.Role

    """
  report = """
    Feed: 0 fields flagged, 0 not sent

    """
  check_report(file, report)
}

test "two lists inside a third are separate from each other, but not from it" with scenarios {
  file = """
    record Press
      editions[]
        isbn
        prices[]
          amount
        regions[]
    store Nested
      Product[]
        Offer[]
          SKU
          Amount
          Region
    mappings
      copy editions.isbn -> Product.Offer.SKU
      copy editions.prices.amount -> Product.Offer.Amount
      copy editions.regions -> Product.Offer.Region
    store Flat
      Row[]
        SKU
        Amount
        Region
    mappings
      copy editions.isbn -> Row.SKU
      copy editions.prices.amount -> Row.Amount
      copy editions.regions -> Row.Region

    """
  report = """
    Nested: 2 fields flagged, 0 not sent
      Product.Offer.Amount: shares an entry with Product.Offer.Region, from another list
      Product.Offer.Region: shares an entry with Product.Offer.Amount, from another list
    Flat: 2 fields flagged, 0 not sent
      Row.Amount: nested lists of editions.prices.amount flattened
      Row.Amount: shares an entry with Row.Region, from another list
      Row.Region: nested lists of editions.regions flattened
      Row.Region: shares an entry with Row.Amount, from another list

    """
  with_report(file, report, () => { expect bands("nested") == 0 })
}

test "slots clash by the lists that are left, and by how those are picked" with scenarios {
  file = """
    record R
      authors[]
        first
        last
      editions[]
        isbn
        prices[]
    store Feed
      Product[]
        ISBN!
        Lead author!
        Surnames
        US price
        UK price
    mappings
      copy editions.isbn -> Product.ISBN
      copy authors[1].first -> Product.Lead author
      merge(", ") authors.last -> Product.Surnames
      copy editions.prices["USD"] -> Product.US price
      copy editions.prices["GBP"] -> Product.UK price
    store Off by one
      Others[]
        First
        Last
    mappings
      copy authors[2..].first -> Others.First
      copy authors.last -> Others.Last
    store Still a list
      Product[]
        Author
        Prices
    mappings
      copy authors.last -> Product.Author
      merge("/") editions.prices -> Product.Prices
    store Wrong edition
      Product[]
        ISBN
        Price
    mappings
      copy editions.isbn -> Product.ISBN
      copy editions[1].prices -> Product.Price

    """
  report = """
    Feed: 0 fields flagged, 0 not sent, 2 partly sent
      authors.first: partly sent
      editions.prices: partly sent
    Off by one: 2 fields flagged, 2 not sent, 1 partly sent
      Others.First: shares an entry with Others.Last, from another list
      Others.Last: shares an entry with Others.First, from another list
      authors.first: partly sent
    Still a list: 2 fields flagged, 2 not sent
      Product.Author: shares an entry with Product.Prices, from another list
      Product.Prices: shares an entry with Product.Author, from another list
    Wrong edition: 2 fields flagged, 2 not sent, 1 partly sent
      Product.ISBN: shares an entry with Product.Price, from another list
      Product.Price: shares an entry with Product.ISBN, from another list
      editions.prices: partly sent

    """
  check_report(file, report)
}

test "picks are the same if their numbers are, but not if their words differ in case"
    with scenarios {
  file = """
    record R
      editions[]
        prices[]
          amount
          currency
    store Same
      Offer[]
        Amount
        Currency
    mappings
      copy editions[01].prices.amount -> Offer.Amount
      copy editions[ 1 ].prices.currency -> Offer.Currency
    store Other case
      Offer[]
        Amount
        Currency
    mappings
      copy editions["Ebook"].prices.amount -> Offer.Amount
      copy editions["ebook"].prices.currency -> Offer.Currency

    """
  report = """
    Same: 0 fields flagged, 0 not sent, 2 partly sent
      editions.prices.amount: partly sent
      editions.prices.currency: partly sent
    Other case: 2 fields flagged, 0 not sent, 2 partly sent
      Offer.Amount: shares an entry with Offer.Currency, from another list
      Offer.Currency: shares an entry with Offer.Amount, from another list
      editions.prices.amount: partly sent
      editions.prices.currency: partly sent

    """
  check_report(file, report)
}
