// Generates files of corrections for a site.
import random
import ../corrections { Correction }
import ../site { PageId, Site }
import ../site_map { SiteMap }

// Returns a page's address, or the start of it and a star.
fn pattern_for(site: Site, page: PageId, edit rng: random.Rng) -> Text {
  path = site.path(page)
  if rng.chance(0.6) { path } else { "{path[..rng.between(1, path.size)]}*" }
}

fn any_correction(site: Site, line: Int, edit rng: random.Rng) -> Correction {
  from = Size(rng.below(site.pages.size))
  page = rng.choice(site.pages[from].links) else from
  match rng.below(7) {
    0 => Correction { line, pattern: pattern_for(site, from, edit rng), action: :skip }
    1 | 2 => {
      under = pattern_for(site, from, edit rng)
      Correction { line, pattern: pattern_for(site, page, edit rng), action: :move(under) }
    }
    3 | 4 => Correction { line, pattern: pattern_for(site, from, edit rng), action: :leaf }
    else => {
      name: Text = "D{rng.below(3)}"
      Correction { line, pattern: pattern_for(site, from, edit rng), action: :design(name) }
    }
  }
}

// Returns drafts of a file. Each has one line more than the last that was accepted.
pub fn drafts(site: Site, seed: u32) -> List<List<Correction>> {
  var rng = random.new(seed), accepted = List<Correction>(), tried = List<List<Correction>>()
  for line in 1..=11 {
    draft = accepted + [any_correction(site, line, edit rng)]
    tried.push(draft)
    _ = SiteMap.of(site, corrections: draft) catch _ { continue }
    accepted = draft
  }

  tried + [accepted]
}

pub fn accepted_corrections(site: Site, seed: u32) -> List<Correction> {
  drafts(site, seed).last() else panic("there's always one")
}
