// A product manager's forms for screens.
import ../../src/screens
import ./layout { Field }

pub view NewScreenForm() {
  <form
    class="card inline-form"
    key={1}
    on.submit={
      _ = await Server.screens.add(form)
      form.reset()
      Window.focus("new-screen")
    }
  >
    <Field label="New screen" id="new-screen" name="name" placeholder="Order summary" required/>
    <Field label="Its area (optional)" name="area" placeholder="Checkout"/>
    <button class="primary">"Add screen"</button>
  </form>
}
