"""What the scripts do on the binder's screens, and what they read there."""
from built_server import PASSWORD

READY = "Ready for an outage on this device"
UNABLE = "This device can't keep a current copy"
OFFLINE = "Offline copy, as of"
NO_COPY = "there's no copy to show"
SIGN_IN = "Forgot your password?"


def sign_in(tab, name, then=READY):
    tab.wait_for(SIGN_IN)
    tab.type("email", f"{name}@example.com")
    tab.type("password", PASSWORD)
    tab.click("Sign in")
    tab.wait_for(then, 30)


def counts(tab):
    return [int(it) for it in tab.texts(".counts strong")]


def notice(tab):
    return tab.texts(".offline-notice strong")
