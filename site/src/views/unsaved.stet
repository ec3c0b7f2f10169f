// Keeping a tab from being closed on work that isn't saved.
import router

// It shows nothing. While it's drawn, the browser asks before the tab is closed or reloaded.
pub view AskBeforeLeaving() {
  task ask { await router.ask_before_leaving("Leave without saving?") }
}
