// A workshop puts its jobs on two shifts. Two jobs that need the same machine can't share one.
import twosides { Side }
import twosides/named

const jobs: List<Text> = ["cut", "drill", "weld", "paint", "polish", "pack"]

const clashes: List<(Text, Text)> = [
  ("cut", "drill"),
  ("drill", "weld"),
  ("weld", "cut"),
  ("weld", "paint"),
  ("paint", "polish"),
  ("polish", "weld"),
  ("polish", "pack"),
]

// One crew both drills and packs, and two jobs have fixed shifts. The day is the left side.
const same_crew: List<(Text, Text)> = [("drill", "pack")]
const fixed: List<(Text, Side)> = [("cut", :left), ("polish", :right)]

fn main() {
  match named.split(jobs, clashes) {
    :sides(sides) => print_shifts(sides.left, sides.right)
    :odd_loop(ring) =>
      Console.print("Two shifts won't do, as these clash in a ring: {ring.join(", ")}")
  }

  plan_shifts([])
  plan_shifts(["weld"])
  plan_shifts(["weld", "paint", "polish"])
  plan_fixed_shifts()
}

fn plan_shifts(urgent: [Text]) {
  Console.print("\nUrgent: {if urgent.is_empty() { "nothing" } else { urgent.join(", ") }}")
  match named.set_aside(jobs, clashes, protected: urgent) {
    :smallest(plan) => {
      Console.print("  Put off {plan.aside.join(", ")}. No plan puts off fewer.")
      print_shifts(plan.left, plan.right)
    }
    :out_of_budget(plan) => {
      Console.print("  Put off {plan.aside.join(", ")}. Any plan puts off {plan.at_least} or more.")
      print_shifts(plan.left, plan.right)
    }
    :impossible(ring) => Console.print("  These urgent jobs clash in a ring: {ring.join(", ")}")
  }
}

fn plan_fixed_shifts() {
  Console.print("\nCut by day, polish by night, and drill and pack on one shift")
  without_welding = clashes.filter(((a, b)) => a != "weld" and b != "weld")
  if named.split_with(jobs, without_welding, same_crew, fixed) is :conflict(:chain(chain)) {
    Console.print("  Even without welding, these can't all be done: {chain.nodes.join(", ")}")
  }

  match named.set_aside_with(jobs, clashes, same_crew, fixed, protected: ["cut", "polish"]) {
    :smallest(plan) | :out_of_budget(plan) => {
      Console.print("  Put off {plan.aside.join(", ")}. Any plan puts off {plan.at_least} or more.")
      print_shifts(plan.left, plan.right)
    }
    :impossible(_) => Console.print("  Cutting and polishing can't both be done.")
  }
}

fn print_shifts(day: [Text], night: [Text]) {
  Console.print("  Day:   {day.join(", ")}")
  Console.print("  Night: {night.join(", ")}")
}
