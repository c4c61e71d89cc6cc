import ./samples { mill_and_lathe }

test "machine time is priced to the nearest dollar" {
  shop = Shop { ..mill_and_lathe(), hourly_rate: 100 }
  expect [1, 2, 60].map(minutes => shop.dollars_for(minutes)) == [2, 3, 100]
}
