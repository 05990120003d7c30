#!/bin/sh
cat LICENSE
