// Divides the credit for a reservation.
import ./events { Name }

pub type Percent = Decimal(2)

// What former brokers get between them. It always leaves something for whoever made the sale.
pub type Pool = Percent where 0 < it < 100

pub data Share { broker: Name, percent: Percent }

pub type Credit {
  // This is none for a direct sale, whose `percent` stays with the developer.
  pub readonly broker: Name?,
  pub readonly percent: Percent,
  pub readonly former: List<Share>,
}
  claim @percent + @former.sum(share => share.percent) == 100
  claim @percent > 0 and @former.all(share => share.percent >= 0)

pub Credit is Equal

pub fn Credit.whole(take broker: Name?) -> Credit {
  claim result.broker == old broker and result.former.is_empty()

  Credit { broker, percent: 100, former: [] }
}

// The former brokers divide the pool equally, and any odd hundredths go to the first of them.
pub fn Credit.shared(take broker: Name?, former: [Name], pool: Pool) -> Credit {
  claim result.broker == old broker and result.former.map(share => share.broker) == former
  claim former.is_empty() or result.percent == 100 - pool
  claim every i, share in result.former {
    share.percent.units == pool.units / former.size + Int(i < pool.units % former.size)
  }

  if former.is_empty() { return Credit.whole(broker) }

  (part, odd) = (pool.units / former.size, pool.units % former.size)
  var shares = List<Share>()
  for i, name in former {
    shares.push(Share { broker: name, percent: Percent.units(part + Int(i < odd)) })
  }

  Credit { broker, percent: 100 - pool, former: shares }
}

test "with no former broker, the credit is whole" {
  expect Credit.shared("palm", [], 25) == Credit { broker: "palm", percent: 100, former: [] }
}

test "a pool that doesn't divide evenly loses nothing" {
  credit = Credit.shared("palm", ["creek", "dune", "marina"], 25)
  expect credit.percent == 75
  expect credit.former.map(share => "{share.broker} {share.percent}")
    == ["creek 8.34", "dune 8.33", "marina 8.33"]
}

test "former brokers' shares differ by at most a hundredth" (former: List<Name>, pool: Pool) {
  parts = Credit.shared(none, former, pool).former.map(share => share.percent.units)
  expect parts.all(a => parts.all(b => a - b <= 1))
}
