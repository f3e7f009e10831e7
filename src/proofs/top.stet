// Why the top doesn't change when the rest are dropped, or are never entered.
import ../rules/rank_table { Entry, best, is_in_order, ranked, start_of, up_to, with_entry }

// The top is full, and none of it has more drag than the limit.
pub spec fn is_full(table: [Entry], top: Int?, limit: Int) -> Bool {
  top is some(count) and table.size == count > 0 and table[count - 1].amounts.drag_max <= limit
}

proof fn rest_is_ignored(table: [Entry], entry: Entry, top: Int?) {
  require is_in_order(table)
  decreases table.size
  claim start_of(with_entry(table, entry), top)
    == start_of(with_entry(start_of(table, top), entry), top)

  count = start_of(table, top).size
  if count == table.size { return }
  if entry.is_ahead_of(table[table.size - 1]) {
    rest_is_ignored(table[..table.size - 1], entry, top)
  }
}

proof fn one_more(entries: [Entry], entry: Entry, top: Int?) {
  claim best(entries + [entry], top) == start_of(with_entry(best(entries, top), entry), top)

  rest_is_ignored(ranked(entries), entry, top)
}

pub proof fn same_top_goes_on(a: [Entry], b: [Entry], more: [Entry], top: Int?) {
  require best(a, top) == best(b, top)
  decreases more.size
  claim best(a + more, top) == best(b + more, top)

  if more.last() is some(last) {
    earlier = more[..more.size - 1]
    same_top_goes_on(a, b, earlier, top)
    one_more(a + earlier, last, top)
    one_more(b + earlier, last, top)
  }
}

proof fn order_is_kept(table: [Entry]) {
  require is_in_order(table)
  decreases table.size
  claim ranked(table) == table

  if table.size > 0 { order_is_kept(table[..table.size - 1]) }
}

pub proof fn top_of_top(entries: [Entry], top: Int?) {
  claim best(best(entries, top), top) == best(entries, top)

  order_is_kept(best(entries, top))
}

proof fn full_top_takes(table: [Entry], entry: Entry, top: Int?, limit: Int) {
  require is_in_order(table), is_full(table, top, limit)

  spec after = start_of(with_entry(table, entry), top)
  claim is_full(after, top, limit) and (entry.is_within(limit) or after == table)
}

// Once the top is full, it stays within its limit, and no entry beyond that can get in.
pub proof fn limit_is_safe(entries: [Entry], more: [Entry], top: Int?, limit: Int) {
  require is_full(best(entries, top), top, limit)
  decreases more.size
  claim is_full(best(entries + more, top), top, limit)
  claim best(entries + more, top) == best(entries + up_to(more, limit), top)

  if more.last() is some(last) {
    earlier = more[..more.size - 1]
    limit_is_safe(entries, earlier, top, limit)
    one_more(entries + earlier, last, top)
    one_more(entries + up_to(earlier, limit), last, top)
    full_top_takes(best(entries + earlier, top), last, top, limit)
  }
}

// `kept` stands for `all`, and `sifted` for `more`.
pub proof fn piece_is_added(
  kept: [Entry],
  all: [Entry],
  sifted: [Entry],
  more: [Entry],
  top: Int?,
  limit: Int?,
) {
  require best(kept, top) == best(all, top), up_to(sifted, limit) == up_to(more, limit)
  require if limit is some(most) { is_full(best(kept, top), top, most) }
  claim best(kept + sifted, top) == best(all + more, top)

  same_top_goes_on(kept, all, more, top)
  if limit is some(most) {
    limit_is_safe(kept, sifted, top, most)
    limit_is_safe(kept, more, top, most)
  } else {
    prove up_to(sifted, limit) == sifted and up_to(more, limit) == more
  }
}
