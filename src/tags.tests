fn names_tag(path: Str) -> Bool {
  is_tag(address.follow("https://example.com/", path) else panic("a valid path"))
}

test names_tag {
  "/tag/clay"              => true
  "/blog/tags/clay/page/2" => true
  "/tagged/clay"           => true
  "/tag?name=clay"         => true
  "/tags"                  => false
  "/tags/"                 => false
  "/shop/tag"              => false
  "/price-tags/small"      => false
  "//tags/a"               => false
}
