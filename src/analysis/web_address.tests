fn distinct_parts_in(contact: Str) -> List<Part> { Set.of(parts_in(contact)).keys() }

test distinct_parts_in {
  "https://example.org/in/awen?iaith=cy" => [:host("example.org"), :segment("awen")]
  "example.org/awen,bardd"               => [:host("example.org"), :segment("awen"), :segment("awenbardd")]
  "@odlau77, awen@example.org/cerddi"    => [:handle("odlau77")]
  "example.org/ awen"                    => [:host("example.org")]
}
