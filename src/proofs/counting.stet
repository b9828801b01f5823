// Compares counts over two lists that have an item for each row.

pub proof fn counts_no_more<A: Exact, B: Exact>(
  a: [A],
  b: [B],
  in_a: fn(A) -> Bool,
  in_b: fn(B) -> Bool,
) {
  require a.size == b.size,
    every at, item in a {
      if in_a(item) { in_b(b[at]) }
    }

  claim a.count(in_a) <= b.count(in_b)

  if a.size > 0 { counts_no_more(a[..a.size - 1], b[..b.size - 1], in_a, in_b) }
}
