// What the tests in state/ share.
const nine_am = Moment.from_seconds(1_800_003_600)
