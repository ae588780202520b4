// Proves that a carving depends on nothing but each right's status.
part of pieces

pub proof fn carved_alike(one: Layers, other: Layers, wanted: Scope) {
  require one.is_like(other, wanted)
  claim if one.carve(wanted) returns these and other.carve(wanted) returns those {
    identical(these, those)
  }

  prove every i in 0..Use.all.size + 1 {
    if Layers.carve.given(one, wanted).reaches(i) and Layers.carve.given(other, wanted).reaches(i) {
      identical(
        Layers.carve.given(one, wanted).after(i).pieces,
        Layers.carve.given(other, wanted).after(i).pieces,
      )
    }
  } by {
    if i > 0 and wanted.uses.has(Use.all[i - 1]) {
      use_carved_alike(one, other, wanted, Use.all[i - 1])
    }
  }
}

proof fn use_carved_alike(one: Layers, other: Layers, wanted: Scope, use: Use) {
  require one.is_like(other, wanted) and wanted.uses.has(use)
  claim if one.carve_use(wanted, use) returns these and other.carve_use(wanted, use) returns those {
    identical(these, those)
  }

  prove every i in 0..Territory.all.size + 1 {
    if Layers.carve_use.given(one, wanted, use).reaches(i)
        and Layers.carve_use.given(other, wanted, use).reaches(i) {
      identical(
        Layers.carve_use.given(one, wanted, use).after(i).pieces,
        Layers.carve_use.given(other, wanted, use).after(i).pieces,
      )
    }
  } by {
    if i > 0 and wanted.territories.has(Territory.all[i - 1]) {
      days_carved_alike(one, other, wanted, Territory.all[i - 1], use)
    }
  }
}

proof fn days_carved_alike(
  one: Layers,
  other: Layers,
  wanted: Scope,
  territory: Territory,
  use: Use,
) {
  require one.is_like(other, wanted) and wanted.territories.has(territory) and wanted.uses.has(use)
  claim if one.carve_days(territory, use, wanted.period) returns these
      and other.carve_days(territory, use, wanted.period) returns those {
    identical(these, those)
  }

  if one.carve_days(territory, use, wanted.period) returns these
      and other.carve_days(territory, use, wanted.period) returns those {
    prove every i in 0..min(these.size, those.size) { identical(these[i], those[i]) }
    prove these.size == those.size
  }
}
