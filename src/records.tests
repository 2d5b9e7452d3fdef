test "every crate has two versions of each riddim, and two records of each strength" {
  records = each(Crate.all).records()
  expect records.map(record => Int(record.strength)).sorted()
    == [2, 2, 3, 3, 4, 4, 5, 5, 6, 6, 7, 7]
  expect Riddim.all.all(riddim => records.count(record => record.riddim == riddim) == 2)
}

test "no two records share a title" {
  expect Set.of(Listed.all.map(record => "{record.title}")).size == Listed.all.size
}
