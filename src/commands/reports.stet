// How the answers of `locate`, `outliers` and `plans` are worded.
import ../file/index { Index }
import ../queries/difference { Parts }
import ../queries/numbering { Located }
import ../queries/outliers { Finding }
import ../queries/plans/designs { Designs }
import ../queries/plans/holders { Held }
import ../queries/plans/plans { Plan }
import ../queries/route { Step }

pub fn describe_place(found: Located) -> Text { "{route.text(found.path)} at {found.position}" }

pub fn print_outlier(index: Index, path: [Step], finding: Finding) {
  amount = describe_amount(finding.difference.size())
  usual =
    "{route.text([finding.usual])} ({finding.usual_count} of {finding.sibling_count} siblings)"
  Console.print("{route.text(path)} differs {amount} from {usual}")
  for parts in finding.difference.missing { Console.print("  - {describe(index, parts)}") }
  for parts in finding.difference.extra { Console.print("  + {describe(index, parts)}") }
}

pub fn print_plans(index: Index, designs: Designs, sorted: [Plan]) {
  variants = sorted.flat_map(plan => plan.variants.map(variant => variant.design.shape))
  copies = designs.locate(variants)
  for at, plan in sorted {
    first = route.text(copies.path(index, plan.design.shape, 0))
    Console.print("plan {at + 1}: {plan.design.copies.with_noun("copy", "copies")}, first {first}")
    for variant in plan.variants {
      count = variant.design.copies.with_noun("copy", "copies")
      Console.print("  variant: {count}, differs {describe_amount(variant.size)}")
      for nth in 0..variant.design.copies {
        Console.print("    {route.text(copies.path(index, variant.design.shape, nth))}")
      }

      for held in variant.missing { Console.print("    - {describe_held(index, held)}") }
      for held in variant.extra { Console.print("    + {describe_held(index, held)}") }
    }
  }

  total = designs.total.with_noun("assembly", "assemblies")
  Console.print("{total}: {sorted.size.with_noun("plan")}, {variants.size.with_noun("variant")}")
}

fn describe_amount(size: Int) -> Text {
  if size == 0 { "only in its grouping" } else { "by {size.with_noun("part")}" }
}

fn describe_held(index: Index, held: Held) -> Text {
  line = describe(index, held.parts)
  if held.holder.is_empty() { line } else { "{line} in {route.text(held.holder)}" }
}

// Writes the parts as a line of a model.
fn describe(index: Index, parts: Parts) -> Text {
  label = index.names.label(index.label_id(parts.part))
  material = label.material else panic("a difference only lists parts")
  "{label.kind} {material} {parts.count} at {parts.position}"
}
