// The link from a part of a plan to the sale's form, and what that form makes of it.
import ../../src/buyers { BuyerReport }

// The numbers follow a #, which isn't sent, since the server refuses a long address.
pub fn sale_link(buyer_id: Str, numbers: [Int]) -> Href {
  "/sales/new?buyer={buyer_id}#{numbers.map(number => "{number}").join(".")}"
}

// It has no numbers if the form wasn't opened from a plan.
pub data PlannedPart { buyer_id: Text, buyer: Text?, numbers: Set<Int> }

pub fn PlannedPart.new(buyer_id: Str, fragment: Str, reports: [BuyerReport]) -> PlannedPart {
  PlannedPart {
    buyer_id,
    buyer: reports.first_where(report => report.id == buyer_id)?.details.name,
    numbers: Set.of(fragment.split('.').list().filter_map(it => it.to_int())),
  }
}

// A half-entered sale that's brought back may be to another buyer.
pub view OtherBuyerWarning(planned: PlannedPart, chosen_id: Str) {
  if not planned.numbers.is_empty()
      and chosen_id != planned.buyer_id
      and planned.buyer is some(name) {
    <small class="warning" role="status">
      "The marked logs were planned for {name}, who isn't chosen."
    </small>
  }
}
