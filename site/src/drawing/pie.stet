// A wheel's day, drawn as the wheel itself, with a slice for each place that its grams went.
import ../rules/report { Account, Share }
import ./geometry { sector }

data PieSlice { key share: Share, from: F64, to: F64 }

// A count that found extra cheese has no slice, since those grams are in the others.
fn slices(account: Account) -> List<PieSlice> {
  shares = Share.all.filter(share => account.grams(share) > 0)
  whole = F64(shares.sum(share => account.grams(share)))
  var found = List<PieSlice>(), from = 0.0
  for share in shares {
    to = from + 360.0 * F64(account.grams(share)) / whole
    found.push(PieSlice { share, from, to })
    from = to
  }

  found
}

pub view Pie(account: Account) {
  <svg class="pie" viewBox="-56 -56 112 116" aria-hidden="true">
    <circle r="54"/>
    for slice in slices(account) {
      <path class="share-{slice.share.name}" d={sector(slice.from, slice.to, 50.0)}/>
    }
  </svg>
}
