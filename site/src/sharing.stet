// A link that seats a friend at the same round.
import browser
import widgets/toasts
import ./game

pub action copy_invitation() {
  skip if running

  page = "{window.location.origin}{window.location.pathname}"
  link = "{page}?invitation={game.progress.invitation.code()}"
  if await Clipboard.write(link) {
    toasts.show("Link copied. Whoever opens it gets this same language.", kind: :success)
  } else {
    toasts.show("Send this link to a friend: {link}", duration: 0s)
  }
}
