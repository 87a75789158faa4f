# Station Handover Browser

A full-screen browser of ground stations and their handover chains, which SPEC.md describes.
