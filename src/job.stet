// What the operator asked one run to do.
import ./calculator { Calculator }
import ./inspection { Count }
import ./plan { Plan }
import ./retries { Retries }

// `max_running` is how many copies of the reference command may run at once.
pub data Job {
  plan: Plan,
  fast: Calculator,
  reference: Calculator,
  max_running: Count,
  retries: Retries,
  input_name: Text,
}
