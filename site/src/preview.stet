// Tries a form's save on the page, with the server's own code, while the designer is still typing.
import calls { CallError }
import ../../share/design { Design }

// The design that a form would save, or else why it would be refused.
pub data Preview { design: Design? = none, refusal: Text? = none }

// `entered` is none while one of the form's fields doesn't fit, and there's then neither.
pub fn Preview.new<T>(entered: T?, arrange: fn(T) -> Design fails CallError) -> Preview {
  filled_in = entered else return Preview {}
  Preview { design: arrange(filled_in) catch error { return Preview { refusal: error.message } } }
}
