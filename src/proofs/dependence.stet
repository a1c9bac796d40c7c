// The lemma for proving that a brand in two names is found in both.
part of dependence

spec fn has_brands_of(found: Set<Text>, name: [Text]) -> Bool {
  every brand: Text {
    if has_brand(name, brand) { found.has(brand) }
  }
}

proof fn brand_is_common(a_brands: Set<Text>, a: [Text], b_brands: Set<Text>, b: [Text]) {
  require has_brands_of(a_brands, a), has_brands_of(b_brands, b)
  claim if shares_brand(a, b) { a_brands.has_any(b_brands) }

  prove every storefront: Storefront {
    if storefront.is_among(a) and storefront.is_among(b) {
      a_brands.has(storefront.name) and b_brands.has(storefront.name)
    }
  }
}
