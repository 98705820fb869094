// The sign-ups and ad spend that a person intends. They are kept by calendar month and apart from
// the triangle, so an entry stays put as months are added, and never turns into a count.
import time { YearMonth }
import ./triangle { Count, Money }

pub data Plan {
  usual_sign_ups: Count = 0,
  own_sign_ups: Map<YearMonth, Count> = Map(),
  own_ad_spend: Map<YearMonth, Money> = Map(),
}

pub fn Plan.sign_ups(self, month: YearMonth) -> Count {
  @own_sign_ups.get(month) else @usual_sign_ups
}

// Zero is an entry, and none restores the default.
pub fn Plan.set_sign_ups(edit self, month: YearMonth, count: Count?) {
  claim @sign_ups(month) == (count else @usual_sign_ups)
  claim every other: YearMonth {
    @own_sign_ups.get(other) == if other == month { count } else { (old @own_sign_ups).get(other) }
  }

  claim identical(self, Plan { ..old self, own_sign_ups: @own_sign_ups })

  match count {
    some(own) => @own_sign_ups[month] = own
    none => _ = @own_sign_ups.swap_remove(month)
  }
}

pub fn Plan.set_ad_spend(edit self, month: YearMonth, spend: Money?) {
  claim every other: YearMonth {
    @own_ad_spend.get(other) == if other == month { spend } else { (old @own_ad_spend).get(other) }
  }

  claim identical(self, Plan { ..old self, own_ad_spend: @own_ad_spend })

  match spend {
    some(own) => @own_ad_spend[month] = own
    none => _ = @own_ad_spend.swap_remove(month)
  }
}
