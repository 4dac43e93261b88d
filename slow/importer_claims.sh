#!/bin/sh
# Releases a program that relies on the package's claims in another project. It takes over a minute,
# so the gate doesn't run it. Run it from the project's top.
. test/support/importer.sh

add_package
release_program main.stet
