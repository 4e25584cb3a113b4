# Joint Sequence Alignment

A TCP server where several researchers edit one DNA alignment.

    ROW name cells     adds a row
    EXPORT             returns the alignment as FASTA
