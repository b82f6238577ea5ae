// What the page assumes, for anyone who wonders how far to trust it.
import ../forecast { near_enough_percent }
import ../idle { Cause }

table meaning(cause: Cause) -> Str {
  :memory  => "A job is ready for this core, but doesn't fit in the memory that's left."
  :cap     => "A job is ready for this core, but its stage's cap wouldn't let it start."
  :waiting => "The jobs that could use this core wait for a stage that hasn't finished."
  :no_jobs => "There are no more jobs to give this core, and the last ones are finishing."
}

pub view Method() {
  <details class="panel method">
    <summary>"How it's worked out"</summary>
    <p>
      "The rebuild is played through once for each count of cores. A job takes one core and all of "
      "its memory from start to end, and only starts when every stage that it waits for is over. "
      "A free core takes the first job that's ready and fits, from the stage with the longest chain "
      "ahead of it. A stage that's at its cap lets the others go ahead. Each idle core is put down to one cause:"
    </p>
    <ul>
      for cause in Cause.all {
        <li>
          <i class="swatch idle" data-cause={cause}></i>
          <span><b>"{cause.label}. "</b>{meaning(cause)}</span>
        </li>
      }
    </ul>
    <p>
      "Cores “stop helping” at the first count that comes within {near_enough_percent}% of the best "
      "time found with this memory. Now and then one more core is slower, because it starts a job "
      "that gets in the way of a more urgent one."
    </p>
    <p>
      "Those times assume a tool that holds jobs back for memory. The safe settings are for one that "
      "only takes a count and caps, and stay within memory in whatever order jobs start. For each "
      "count, every stage starts at one job, and the one that would take longest gets another, until "
      "no more would be safe. Your own caps are never raised."
    </p>
    <p>
      "Every time is for this page's own order of jobs, and a tool with another order may be quicker "
      "or slower. Only the longest chain is a limit for every order."
    </p>
    <p>
      "Real jobs vary, and slow each other down by sharing disks and caches, so take the times as "
      "estimates. Jobs never use the memory that's set aside, which is the same on every machine."
    </p>
  </details>
}
