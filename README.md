# Self-loading lab centrifuge

A TCP server that plays a centrifuge with a loading arm, for testing a lab's automation.
