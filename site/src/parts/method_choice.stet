import ../rules/descent { Method }
import ../state/progress
import ../state/saved
import ../words/names

pub view MethodChoice() {
  <div class="method-choice">
    <span>"Divide the family’s part"</span>
    <div class="segmented" role="group" aria-label="Divide the family’s part">
      for method in Method.all {
        <button aria-pressed={method == saved.method} on.click={progress.choose_method(method)}>
          {names.of_method(method)}
        </button>
      }
    </div>
  </div>
}
