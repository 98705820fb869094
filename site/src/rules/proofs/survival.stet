// The lemmas that tie the pools which the code borrows to the ages which the claim names.
part of survival

spec fn are_pools_of(pools: [Pool], counts: Triangle, excluded: [Scope]) -> Bool {
  pools.size == counts.months and every age, pool in pools {
    pool.intakes == steps_at(counts, excluded, age).size
      and pool.before == at_risk_at(counts, excluded, age)
      and pool.after == stayed_at(counts, excluded, age)
  }
}

proof fn measured_pools(pools: [Pool], counts: Triangle, excluded: [Scope], from: Size, to: Size) {
  require are_pools_of(pools, counts, excluded) and from <= to <= pools.size
  claim pools[from..to].filter(pool => pool.intakes > 0)
    == measured_ages(counts, excluded, from, to).map(age => pools[age])

  if from < to { measured_pools(pools, counts, excluded, from, to - 1) }
}

proof fn borrows_from_lenders(pools: [Pool], counts: Triangle, excluded: [Scope], age: Size) {
  require are_pools_of(pools, counts, excluded) and pools.size >= 2
  claim if pools_to_borrow(pools, age) returns borrowed {
    borrowed == lenders(counts, excluded, age).map(lender => pools[lender])
  }

  measured_pools(pools, counts, excluded, 2, age.clamp(2, pools.size))
  measured_pools(pools, counts, excluded, age.clamp(2, pools.size), pools.size)
}

proof fn borrowed_rate_is_pooled(pools: [Pool], counts: Triangle, excluded: [Scope], age: Size) {
  require are_pools_of(pools, counts, excluded) and pools.size >= 2
  require age > 0 and steps_at(counts, excluded, age).is_empty()
  claim if rate_into(pools, age) returns rate {
    identical(F64(rate.kept), borrowed_rate(counts, excluded, age))
  }

  borrows_from_lenders(pools, counts, excluded, age)
  ages = lenders(counts, excluded, age)
  if pools_to_borrow(pools, age) returns borrowed {
    prove borrowed.sum(pool => pool.after)
      == ages.sum(lender => stayed_at(counts, excluded, lender))
    prove borrowed.sum(pool => pool.before)
      == ages.sum(lender => at_risk_at(counts, excluded, lender))
  }
}
