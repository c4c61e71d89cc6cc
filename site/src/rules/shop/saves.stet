// The check that a shop has to pass whenever it's loaded, restored or changed.
part of shop

// Whether ids and tool numbers are unique, and every tool that's mentioned is in the crib.
pub fn Shop.is_consistent(self) -> Bool {
  claim if result { @all_jobs().all_distinct(job => job.id) }

  jobs = @jobs()
  ids = @tools.map(it => it.id) + @machines.map(it => it.id) + jobs.map(it => it.id)
  are_unique(ids)
    and ids.all(id => id < @next_id)
    and are_unique(@tools.map(tool => Int(tool.number)))
    and jobs.all(job => are_unique(job.tools))
    and @machines.all(machine => are_unique(machine.locked))
    and @tools_in_use().all(id => @tool(id) is not none)
}

fn are_unique(numbers: [Int]) -> Bool { Set.of(numbers).size == numbers.size }

pub fn Shop.read(text: Str) -> Shop? {
  claim if result is some(shop) { shop.all_jobs().all_distinct(job => job.id) }

  shop = try json.try_decode<Shop>(text)
  if shop.is_consistent() { shop } else { none }
}
