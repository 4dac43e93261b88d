#!/bin/sh
# Releases a program that relies on the package's claims in another project.
exec sh test/importer.sh main.stet
