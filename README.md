# untangle

Proposes how to divide an overgrown Go package into smaller ones. So far it lists the declarations.
