import ./helpers/samples { page_at, site_of }

const mugs = "/\n/mugs\n/mugs?page=2\n/mugs?page=3\n/mugs?sort=name\n/mugs?page=2&sort=name"

test "in any order, a list has its sorted pages" {
  site = site_of(mugs)
  expect first_pages_in_any_order(site).map(first => site.path(first))
    == ["/", "/mugs", "/mugs", "/mugs", "/mugs", "/mugs"]
}

fn continues(parent: Str, page: Str) -> Bool {
  site = site_of(mugs)
  continues_in_same_order(site, page_at(site, parent), page_at(site, page))
}

test continues {
  "/mugs", "/mugs?page=2"                     => true
  "/mugs?page=2", "/mugs?page=3"              => true
  "/mugs?sort=name", "/mugs?page=2&sort=name" => true
  "/mugs?page=2", "/mugs"                     => false
  "/mugs", "/mugs?sort=name"                  => false
  "/mugs", "/mugs?page=2&sort=name"           => false
}

fn are_numbered_together(page: Str, other: Str) -> Bool {
  site = site_of(mugs)
  are_numbered_in_same_order(site, page_at(site, page), page_at(site, other))
}

test are_numbered_together {
  "/mugs?page=2", "/mugs?page=3"           => true
  "/mugs", "/mugs?page=2"                  => false
  "/mugs?page=3", "/mugs?page=2&sort=name" => false
}
