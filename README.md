# Startup Order Explainer

Prints the order in which a Go program's package variables and `init` functions run.

    startup-order [--tags TAGS] MODULE [PACKAGE]
