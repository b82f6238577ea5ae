// The machine's cores and memory, and the deadline.
import ../editor
import ../plan { Plan }
import ../quantity { Quantity }
import ../ram { Ram }
import ../units { gigabyte }
import ../wording { memory_for_jobs }
import ./number_field { NumberField }
import ./slider { Slider }

// A slider stops at the usual sizes, and its field takes any other.
const usual_cores: List<Int> = [1, 2, 4, 6, 8, 12, 16, 20, 24, 32, 48, 64, 96, 128, 192, 256]

const usual_memory: List<Int> =
  [2, 4, 8, 12, 16, 24, 32, 48, 64, 96, 128, 192, 256, 384, 512, 1024].map(size => size * gigabyte)

const usual_deadlines: List<Int> = [
  5, 10, 15, 20, 30, 45, 60, 75, 90, 105, 120, 150, 180, 240, 360, 480, 720, 1440,
]

pub view MachineForm(plan: Plan) {
  <section class="panel machine-form">
    <header><h2>"Machine and deadline"</h2></header>
    <Dial
      label="Cores"
      unit="cores"
      quantity={:cores}
      stops={usual_cores}
      number={plan.cores}
      on.change={editor.change(:cores(value))}
    />
    <Dial
      label="Memory"
      unit="GB"
      quantity={:memory}
      stops={usual_memory}
      number={plan.memory}
      on.change={editor.change(:memory(value))}
    />
    <SetAside ram={plan.ram()} on.change={editor.change(:set_aside(value))}/>
    <Dial
      label="Deadline"
      unit="min"
      quantity={:deadline}
      stops={usual_deadlines}
      number={plan.deadline_minutes}
      on.change={editor.change(:deadline(value))}
    />
  </section>
}

view Dial(label: Str, unit: Str, quantity: Quantity, stops: [Int], number: Int, on.change: Int) {
  live nearest = stops.find(stops.min_by(stop => (stop - number).abs()) else number) else 0

  <div class="dial">
    <span>{label}</span>
    <Slider
      aria-label="{label} slider"
      aria-valuetext="{quantity.write(number)} {unit}"
      min="0"
      max={stops.size - 1}
      position={@nearest}
      on.slide={on.change(stops[value])}
    />
    <span class="input">
      <NumberField label={label} quantity={quantity} number={number} on.change={on.change(value)}/>
      <span class="muted">{unit}</span>
    </span>
  </div>
}

// What's left is shown where a slider would be. On a line of its own, it would move the controls
// below it in the middle of a press.
view SetAside(ram: Ram, on.change: Int) {
  <div class="dial">
    <span>"Set aside"</span>
    <small id="memory-left" class="muted">
      if ram.has_set_aside() { {memory_for_jobs(ram, :amount)} }
    </small>
    <span class="input">
      <NumberField
        label="Set aside"
        quantity={:memory}
        number={ram.set_aside}
        aria-describedby="memory-left"
        data-tip="Memory that jobs may not use, such as the system's share"
        on.change={on.change(value)}
      />
      <span class="muted">"GB"</span>
    </span>
  </div>
}
